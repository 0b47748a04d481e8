// Games that stand still, since nobody is connected.
import server/scenarios { checkpoint, close, wait }
import ../main { with_server }
import ../transcript { cards_in, code_in, offered }
import ./helpers/client { read_until, receive, send, wait_until }
import ./helpers/expected { cut_off, greeting, no_seat }
import ./helpers/steps { arrive, come_back, start_game }

test "a game with nobody connected stands still for 10 unbroken minutes, and then closes"
    with scenarios {
  with_server(() => {
    start_game(4, ["Ann"])
    opening = receive("Ann")
    lead = offered(opening)[0]
    _ = send("Ann", lead)
    close("Ann")
    wait(9m + 59s)
    returned = checkpoint()
    look = come_back("Ann", code_in(opening))
    expect look.count(" played ") == 1 and look.contains("Ann played {lead}.")
    wait_until(returned, 650ms)
    expect receive("Ann") == ""
    wait_until(returned, 800ms)
    expect receive("Ann").starts_with("King Boreas plays")

    close("Ann")
    dropped = checkpoint()
    wait(9m)
    expect send("Mal", "Ann\nMal\njoin Ann").ends_with("That table is in the middle of a game.\n")
    wait_until(dropped, 10m + 1s)
    expect send("Ann", "back {code_in(opening)}") == greeting + no_seat
    arrive(["Ann"])
  })
}

test "each game that stands still closes at its own time, whoever has come back meanwhile"
    with scenarios {
  with_server(() => {
    began = checkpoint()
    var codes = List<Text>()
    for at, name in ["Ann", "Bob", "Cat"] {
      wait_until(began, 1m * at)
      codes.push(code_in(send(name, "{name}\nstart")))
      close(name)
    }

    wait_until(began, 3m)
    _ = come_back("Ann", codes[0])
    close("Ann")
    for (name, closes) in [("Bob", 11m), ("Cat", 12m), ("Ann", 13m)] {
      wait_until(began, closes - 1s)
      expect send(name, name).contains("That name is away from a game.")
      wait_until(began, closes + 1s)
      arrive([name])
    }
  })
}

test "a game waits for someone who's away when the last other leaves, and closes when they quit"
    with scenarios {
  with_server(() => {
    start_game(3, ["Ann", "Bob"])
    (ann, bob) = (receive("Ann"), receive("Bob"))
    close("Bob")
    expect receive("Ann") == cut_off("Bob")
    expect send("Ann", "leave") == "You leave the table.\n"
    expect send("caller", "back {code_in(ann)}") == greeting + no_seat

    wait(5m)
    expect cards_in(come_back("Bob", code_in(bob))) == cards_in(bob)
    expect read_until("Bob", "Your turn.").starts_with("Ann's regent plays")
    wait(20m)
    expect send("Bob", "quit") == "Fair winds!\n"
    close("Bob")
    arrive(["Bob"])
    expect receive("Ann") == ""
  })
}
