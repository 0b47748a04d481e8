// Cards that are sent within 3 seconds of a miss.
import server/scenarios { Checkpoint, checkpoint, wait }
import ../main { with_known_deal }
import ../transcript { last_card, offered }
import ./helpers/client { read_until, receive, send, wait_until }
import ./helpers/steps { next_prompt, start_game }

const too_late_to_lead = "Too late. A computer played ENE3 for you.\nIt's your turn again. Send your card in a few seconds.\n"

// Cat is last to the first trick and runs out of time, and the computer's ENE3 wins it. Returns
// when her turn began, which is 90 seconds before the miss.
fn have_cat_miss() -> Checkpoint {
  start_game(3, ["Ann", "Bob", "Cat"])
  _ = send("Ann", "S3")
  began = checkpoint()
  _ = send("Bob", "W3")
  wait_until(began, 90s)
  for name in ["Ann", "Bob", "Cat"] {
    expect receive(name).contains("Cat hooks the ENE vane with ENE3.")
  }

  began
}

// Lets every turn run out until `text` is sent. Returns who missed last, and their card.
fn miss_turns_until(text: Str) -> (Text, Text) {
  transcript = read_until("Ann", text)
  for name in ["Bob", "Cat"] { _ = receive(name) }
  line = transcript.lines().last_where(line => line.contains("out of time")) else panic("no miss")
  name = line.cut(' ').0
  (Text(name), last_card(transcript, name))
}

test "a card that's sent just after a miss isn't led to the next trick" with scenarios {
  with_known_deal(() => {
    wait_until(have_cat_miss(), 91s)
    expect send("Cat", "E3") == too_late_to_lead
    expect receive("Ann") == "" and receive("Bob") == ""
    expect offered(send("Cat", "look")).has("E3")
  })
}

test "from 3 seconds after a miss a card is played, and wins back the full time" with scenarios {
  with_known_deal(() => {
    began = have_cat_miss()
    for elapsed in [91s, 92.9s] {
      wait_until(began, elapsed)
      expect send("Cat", "E3") == too_late_to_lead
    }

    wait_until(began, each(93s, 93.1s))
    expect send("Cat", "E3").starts_with("Cat plays E3.")
    _ = next_prompt("Cat", others: ["Ann", "Bob"])
    wait(89s)
    expect receive("Cat") == ""
    wait(1s)
    expect receive("Cat").starts_with("Cat is out of time")
  })
}

test "a late card wins no time, and each miss has 3 seconds of its own" with scenarios {
  with_known_deal(() => {
    began = have_cat_miss()
    wait_until(began, 91s)
    expect send("Cat", "E3") == too_late_to_lead
    wait_until(began, 104.8s)
    expect receive("Cat") == ""
    wait_until(began, 105s)
    text = receive("Cat")
    expect text.starts_with("Cat is out of time")
    wait_until(began, 106s)
    expect send("Cat", "E3") == "Too late. A computer played {last_card(text, "Cat")} for you.\n"
  })
}

test "a card is too late even if it's unheld and out of turn, and others play on" with scenarios {
  with_known_deal(() => {
    start_game(3, ["Ann", "Bob", "Cat"])
    wait(91s)
    played = last_card(receive("Ann"), "Ann")
    expect send("Ann", "E3") == "Too late. A computer played {played} for you.\n"
    card = offered(receive("Bob"))[0]
    expect send("Bob", card).starts_with("Bob plays {card}.")
  })
}

test "the 3 seconds after a miss carry into the next round, and end with the game" with scenarios {
  with_known_deal(() => {
    start_game(3, ["Ann", "Bob", "Cat"])
    (last_in_round, played) = miss_turns_until("== Round 2")
    wait(1s)
    expect send(last_in_round, "E3").starts_with("Too late. A computer played {played} for you.\n")

    (last_in_game, _) = miss_turns_until("Game over")
    ended = checkpoint()
    wait(1s)
    expect send(last_in_game, "E3") == "The game hasn't started.\n"
    _ = send("Ann", "start")
    for (name, card) in [("Ann", "S3"), ("Bob", "W3"), ("Cat", "E3")] {
      expect send(name, card).contains("{name} plays {card}.")
    }

    expect checkpoint().at - ended.at < 2000
  })
}
