// News of who comes and goes between games, and the limit on it.
import tasks
import server/scenarios { wait, write_bytes }
import ../main { with_known_deal, with_server }
import ./helpers/client { receive, send, send_part }
import ./helpers/steps { arrive, play_to_end }

test "a guest hears of 20 comings and goings at once, then one each 5 seconds, and all of a game"
    with scenarios {
  with_server(() => {
    arrive(["Ann", "Bob", "Cat"])
    _ = send("Ann", "open 3")
    replies = tasks.map(["Bob", "Cat"], name => send(name, "join Ann\nleave\n".repeat(30) + "look"))
    for at, name in ["Bob", "Cat"] { expect replies[at].count("{name} sits down.") == 30 }
    news = receive("Ann")
    expect news.count("At the table:") == 20
    expect news.ends_with("Type look to see who's here.\n") and news.count("Type look") == 1

    wait(5s)
    _ = send("Bob", "join Ann")
    expect receive("Ann").starts_with("Bob sits down. At the table: Ann, Bob (2 of 3 seats).\n")
    _ = send("Cat", "join Ann")
    expect receive("Ann").starts_with("There's too much coming and going to announce.")
    expect send("Ann", "look").starts_with("At the table: Ann, Bob, Cat (3 of 3 seats).\n")
    _ = send("Cat", "leave")
    expect receive("Ann").starts_with("There's too much coming and going to announce.")

    expect send("Ann", "start").contains("Your turn.")
    _ = send("Bob", "leave")
    expect receive("Ann") == "Bob leaves. A computer takes over as Bob's regent.\n"
  })
}

test "a stranger who keeps joining and leaving can't get the host cut off, or keep a friend out"
    with scenarios {
  with_server(() => {
    arrive(["Ann", "Bob", "Mal"])
    _ = send("Ann", "open 3")
    _ = write_bytes("Mal", "join Ann\nleave\n".repeat(1000), 1s)
    expect receive("Ann").count("You fell too far behind") == 0
    expect send("Bob", "join Ann").starts_with("Bob sits down. At the table: Ann, Bob (2 of 3")
    expect send("Ann", "start").contains("In order of play: Ann, Bob, King Boreas.")
  })
}

test "a stranger who talks between comings and goings can't get the host cut off" with scenarios {
  with_server(() => {
    arrive(["Ann", "Mal"])
    _ = send("Ann", "open 3")
    for _ in 0..20 {
      _ = send("Mal", "join Ann\nsay x\nleave\n".repeat(200) + "look")
    }

    _ = receive("Mal")
    text = receive("Ann")
    expect text.count("too much coming and going") == 1
    expect text.count("Mal says: x\n") == 11  // That took just over 2 seconds.
    expect send("Ann", "look").starts_with("At the table: Ann (1 of 3 seats).")
  })
}

// All that Ann and Bob are sent of a game that starts just after Mal has come and gone.
fn game_after_visits(visits: Size) -> List<Text> {
  var transcripts = List<Text>()
  with_known_deal(() => {
    arrive(["Ann", "Bob", "Mal"])
    _ = send("Ann", "open 3")
    _ = send("Bob", "join Ann")
    _ = send_part("Mal", "join Ann\nleave\n".repeat(visits))
    for name in ["Ann", "Bob"] { _ = receive(name) }
    _ = write_bytes("Ann", "start\n", 0s)
    transcripts = tasks.map(["Ann", "Bob"], name => play_to_end(name))
  })

  transcripts
}

test "a game is sent just as it would have been without a stranger's coming and going"
    with scenarios {
  transcripts = game_after_visits(30)
  expect transcripts == game_after_visits(0)
  for transcript in transcripts {
    expect transcript.starts_with("The hooks are lowered")
    expect transcript.contains("== Round 1 of 3 ==\nYour hand:")
  }
}
