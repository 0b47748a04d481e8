// Being away from a game that goes on, and coming back to it.
import tasks
import server/scenarios { checkpoint, close, wait }
import ../cards
import ../main { with_server }
import ../referee
import ../transcript { cards_in, code_in, ending, last_card, offered }
import ./helpers/client { read_until, receive, send, wait_until }
import ./helpers/expected { cut_off, greeting, no_seat }
import ./helpers/steps { arrive, come_back, expect_miss_at, play_to_end, start_game }

test "someone who is cut off is played for, keeps their name, and comes back to their hand"
    with scenarios {
  with_server(() => {
    start_game(3, ["Ann", "Bob"])
    opening = receive("Ann")
    _ = receive("Bob")
    close("Ann")
    text = read_until("Bob", "Your turn.")
    expect text.starts_with("{cut_off("Ann")}Ann plays ")
    expect send("Bob", "look").starts_with("Away: Ann.\nRound 1 of 3.")

    expect send("Mal", "ann")
      == "{greeting}That name is away from a game. Type back and your code, or try another.\n"
    arrive(["Mal"])
    expect send("Mal", "join Ann") == "That table is in the middle of a game.\n"
    wait(5m)
    expect receive("Bob") == ""

    returned = checkpoint()
    look = come_back("Ann", code_in(opening).lower_ascii())
    lead = cards.one(last_card(text, "Ann"))
    expect cards_in(look) == [lead] + cards_in(opening)[..9].filter(card => card != lead)
    expect look.starts_with("Round 1 of 3.") and look.ends_with("Waiting for Bob...\n")
    expect receive("Bob") == "Ann is back.\n"
    expect_miss_at("Bob", returned, 90s)
    _ = read_until("Ann", "Your turn.")
    expect_miss_at("Ann", checkpoint(), 90s)
  })
}

test "a return doesn't restart the clock if someone was waiting all along" with scenarios {
  with_server(() => {
    start_game(3, ["Ann", "Bob", "Cat"])
    opening = receive("Ann")
    led = checkpoint()
    _ = send("Ann", offered(opening)[0])
    wait_until(led, 30s)
    close("Ann")
    wait_until(led, 60s)
    _ = come_back("Ann", code_in(opening))
    expect_miss_at("Bob", led, 90s)
  })
}

test "a return doesn't clear a miss" with scenarios {
  with_server(() => {
    start_game(3, ["Ann", "Bob"])
    began = checkpoint()
    text = read_until("Ann", "out of time")
    close("Ann")
    wait_until(began, 91s)
    _ = come_back("Ann", code_in(text))
    wait_until(began, 92s)
    expect send("Ann", "N1") == "Too late. A computer played {last_card(text, "Ann")} for you.\n"
    _ = read_until("Ann", "Your turn.")
    expect_miss_at("Ann", checkpoint(), 15s)
  })
}

test "look lists those who are away in seat order" with scenarios {
  with_server(() => {
    start_game(3, ["Ann", "Bob", "Cat"])
    for name in ["Cat", "Ann"] {
      close(name)
      _ = read_until("Bob", cut_off(name))
    }

    _ = read_until("Bob", "Your turn.")
    expect send("Bob", "look").starts_with("Away: Ann, Cat.\nRound 1 of 3.")
  })
}

test "someone who stays away is scored under their name, and then gets up" with scenarios {
  with_server(() => {
    start_game(3, ["Ann", "Bob"])
    code = code_in(receive("Ann"))
    close("Ann")
    transcript = play_to_end("Bob")
    _ = referee.check_game(transcript, first_computer: 2)
    expect not transcript.contains("out of time") and ending(transcript).contains("\n  Ann  ")
    expect ending(transcript).contains("! ==\nAt the table: Bob (1 of 3 seats).\n")
    expect send("Bob", "start").contains("In order of play: Bob, King Boreas, Queen Zephyra.")
    expect send("Ann", "back {code}") == greeting + no_seat
    arrive(["Ann"])
  })
}

test "players who keep going and coming back can't flood another, or shorten their turn"
    with scenarios {
  with_server(() => {
    others: List<Str> = ["Bob", "Cat", "Dan", "Mal"]
    start_game(5, ["Ann", "Bob", "Cat", "Dan", "Mal"])
    began = checkpoint()
    _ = receive("Ann")
    _ = tasks.map(others, name => {
      code = code_in(receive(name))
      while checkpoint().at - began.at < 89_000 {
        close(name)
        _ = send(name, "back {code}")
      }
    })

    text = receive("Ann")
    for name in others {
      expect text.count("{name} is back.\n") == 18 and text.count(cut_off(name)) == 19
    }

    expect text.lines().size == 4 * (18 + 19)
    expect send("Ann", "look").ends_with("Your turn. Lead any card.\n")
  })
}
