// Lines that are bad, too long or half typed, and silence.
import server/scenarios { wait, write_bytes }
import ../main { with_server }
import ../transcript { offered }
import ./helpers/client { receive, send, send_part }
import ./helpers/expected { line_too_long, silent_too_long }
import ./helpers/steps { arrive, start_game }

test "a bad line doesn't end a visit, but a long silence does" with scenarios {
  with_server(() => {
    arrive(["Ann"])
    expect send("Ann", "x".repeat(5000)) == line_too_long
    wait(29m)
    expect send("Ann", "dance").starts_with("That isn't a command")
    wait(31m)
    expect receive("Ann") == silent_too_long
  })
}

test "a line may have 256 bytes, and a longer name ends the connection" with scenarios {
  with_server(() => {
    arrive(["x".repeat(16)[..], "Ann"])
    expect send("Ann", "tables".pad_end(256)).starts_with("No table has a free seat.")
    expect send("Ann", "tables".pad_end(257)) == line_too_long
    reply = write_bytes("b", "{"x".repeat(257)}\n", 1s)
    expect reply.bytes().ends_with("That line is too long. Goodbye.\n") and reply.is_closed()
  })
}

test "a player is sent their game while their overlong line is unended" with scenarios {
  with_server(() => {
    start_game(3, ["Ann", "Bob"])
    _ = receive("Bob")
    expect send_part("Bob", "x".repeat(300)) == ""
    lead = offered(receive("Ann"))[0]
    _ = send("Ann", lead)
    text = receive("Bob")
    expect text.starts_with("Ann plays {lead}.") and text.contains("Your turn.")
    expect send("Bob", "quit") == line_too_long
    expect send("Bob", offered(text)[0]).starts_with("Bob plays {offered(text)[0]}.")
  })
}

test "silence counts from a guest's last byte, whatever they've half typed or been sent"
    with scenarios {
  with_server(() => {
    arrive(["Ann"])
    _ = send("Ann", "open")
    wait(5m)
    _ = send_part("Ann", "x".repeat(each(10, 300)))
    wait(20m)
    _ = send("Bob", "Bob\njoin Ann")
    expect receive("Ann").ends_with("and computers will take the empty seats.\n")
    wait(9m)
    expect receive("Ann") == ""
    wait(2m)
    expect receive("Ann") == silent_too_long
  })
}

test "a blank line gets help" with scenarios {
  with_server(() => {
    arrive(["Ann"])
    help = send("Ann", "help")
    expect help.starts_with("Commands:\n")
    for line in ["", "   "] { expect send("Ann", line) == help }
  })
}
