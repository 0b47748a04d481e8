// Giving a name, and when it's free again.
import tasks
import server/scenarios { close, wait, write_bytes }
import ../main { with_server }
import ./helpers/client { receive, send }
import ./helpers/expected { greeting, silent_too_long }
import ./helpers/steps { arrive }

test "a name is asked for until it's a good one that's free" with scenarios {
  with_server(() => {
    arrive(["Ann"])
    expect receive("b") == greeting
    for bad in ["", "Queen Ann", "Ann\u{1b}[2J", "x".repeat(17)[..]] {
      expect send("b", bad).starts_with("A name is 1 to 16 letters")
    }

    expect send("b", "ANN") == "That name is taken. Try another.\n"
    expect send("b", " Bob\r").starts_with("Welcome to the cloud, Bob.")
  })
}

test "a name is free again once its guest quits or is cut off" with scenarios {
  with_server(() => {
    arrive(["Ann", "Bob"])
    reply = write_bytes("Ann", "quit\n", 1s)
    expect reply.bytes() == "Fair winds!\n" and reply.is_closed()
    close("Ann")
    close("Bob")
    wait(1s)
    arrive(["Ann", "Bob"])
  })
}

test "of several who ask for a name at once, one gets it" with scenarios {
  with_server(() => {
    replies = simulate(only: [], () => tasks.map_index(3, i => send("client-{i}", "Ann")))
    expect replies.count(reply => reply.contains("Welcome")) == 1
    expect replies.count(reply => reply.contains("That name is taken")) == 2
  })
}

test "a caller who gives no name can quit, and is otherwise dropped after a minute" with scenarios {
  with_server(() => {
    reply = write_bytes("a", "Quit\n", 1s)
    expect reply.bytes().ends_with("monarch?\nFair winds!\n") and reply.is_closed()
    _ = receive("b")
    wait(59s)
    expect receive("b") == ""
    wait(2s)
    expect receive("b") == silent_too_long
  })
}
