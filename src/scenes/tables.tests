// Opening, finding, joining and leaving a table.
import tasks
import server/scenarios { close, wait }
import ../main { with_server }
import ./helpers/client { receive, send }
import ./helpers/expected { no_free_seat, no_table }
import ./helpers/steps { arrive }

test "guests find, join and leave a table, which closes when it's empty" with scenarios {
  with_server(() => {
    arrive(["Ann", "Bob"])
    expect send("Ann", "open 3").starts_with("Ann sits down. At the table: Ann (1 of 3 seats).\n")
    expect send("Bob", "tables") == "Tables with a free seat:\n  Ann (1 of 3 seats)\n"
    expect send("Bob", "join ann").starts_with("Bob sits down. At the table: Ann, Bob (2 of 3")
    expect receive("Ann").starts_with("Bob sits down.")

    expect send("Ann", "leave") == "You leave the table.\n"
    expect receive("Bob").starts_with("Ann leaves. At the table: Bob (1 of 3 seats).\n")
    close("Bob")
    wait(1s)
    expect send("Ann", "tables").starts_with("No table has a free seat.")
  })
}

test "a table is listed while it has a free seat and no game, and is joined by any name there"
    with scenarios {
  with_server(() => {
    arrive(["Ann", "Bob", "Cat", "Dan"])
    _ = send("Ann", "open 3")
    _ = send("Bob", "join Ann")
    expect send("Cat", "join Bob").starts_with("Cat sits down. At the table: Ann, Bob, Cat (3 of 3")
    expect send("Dan", "tables") == no_free_seat
    _ = send("Ann", "leave")
    expect send("Dan", "tables") == "Tables with a free seat:\n  Bob, Cat (2 of 3 seats)\n"
    _ = send("Bob", "start")
    expect send("Dan", "tables") == no_free_seat
  })
}

test "a guest with no table can't look or play" with scenarios {
  with_server(() => {
    arrive(["Ann"])
    for line in ["look", "N1"] { expect send("Ann", line) == no_table }
  })
}

test "a guest sits at one table at most" with scenarios {
  with_server(() => {
    arrive(["Ann", "Bob"])
    expect send("Ann", "leave").starts_with("You aren't at a table.")
    expect send("Ann", "join Bob") == "Nobody of that name is at a table.\n"
    for name in ["Ann", "Bob"] { _ = send(name, "open") }
    for line in ["open", "join Ann", "join Bob"] {
      expect send("Ann", line) == "You're already at a table.\n"
    }

    expect send("Ann", "tables").lines()[1..] == ["  Ann (1 of 4 seats)", "  Bob (1 of 4 seats)"]
  })
}

test "when three guests race for two seats, one is turned away" with scenarios {
  with_server(() => {
    arrive(["Ann", "Bob", "Cat", "Dan"])
    _ = send("Ann", "open 3")
    replies =
      simulate(only: [], () => tasks.map(["Bob", "Cat", "Dan"], name => send(name, "join Ann")))
    expect replies.count(reply => reply == "That table is full.\n") == 1
    expect receive("Ann").ends_with("(3 of 3 seats).\nAnn can type start.\n")
    expect send("Ann", "tables") == no_free_seat
  })
}

test "a long list of tables is cut short" with scenarios {
  with_server(() => {
    for i in 0..22 { _ = send("guest{i}", "guest{i}\nopen") }
    expect send("guest0", "tables").ends_with("  guest19 (1 of 4 seats)\n  and 2 more\n")
  })
}

test "only the host starts a game, and nobody joins one that's under way" with scenarios {
  with_server(() => {
    arrive(["Ann", "Bob", "Cat", "Dan"])
    _ = send("Ann", "open 3")
    for name in ["Bob", "Cat"] { _ = send(name, "join Ann") }
    expect send("Cat", "N1") == "The game hasn't started.\n"
    expect send("Cat", "start") == "Only Ann can start the game.\n"
    expect send("Ann", "start").contains("Your turn. Lead any card.")
    expect send("Ann", "start") == "The game has already started.\n"
    expect send("Dan", "join Ann") == "That table is in the middle of a game.\n"
  })
}
