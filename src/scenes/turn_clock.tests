// How long a turn lasts, and what a miss does to that.
import tasks
import server/scenarios { checkpoint, wait, write_bytes }
import ../cards
import ../main { with_server }
import ../transcript { cards_in, offered }
import ./helpers/client { receive, send }
import ./helpers/steps { next_prompt, play_to_end, start_game }

test "a silent player gets 90 seconds, whatever else they type, and then a card is played for them"
    with scenarios {
  with_server(() => {
    start_game(3, ["Ann", "Bob"])
    _ = receive("Bob")
    wait(85s)
    _ = send("Ann", "help")
    expect receive("Bob") == ""
    wait(5s)
    expect receive("Bob")
      .starts_with("Ann is out of time, so a computer picks their card.\nAnn plays")
  })
}

test "someone who plays only computers can take their time" with scenarios {
  with_server(() => {
    start_game(3, ["Ann"])
    _ = receive("Ann")
    wait(20m)
    expect receive("Ann") == ""
  })
}

test "a player who never reads or writes costs the others only 15 seconds a trick" with scenarios {
  with_server(() => {
    start_game(3, ["Ann", "Bob"])
    since = checkpoint()
    expect play_to_end("Bob").count("Ann is out of time") == 27
    expect Duration.from_ms(checkpoint().at - since.at) < 90s + 15s * 26 + 1m
  })
}

fn read_to_end(name: Str) {
  while not write_bytes(name, "", 1m).bytes().contains("Game over") {}
}

test "after a miss a turn lasts 15 seconds, whatever cards are refused, until the next game"
    with scenarios {
  with_server(() => {
    start_game(3, ["Ann", "Bob"])
    _ = receive("Ann")
    wait(91s)
    _ = receive("Ann")
    held = cards_in(next_prompt("Ann", others: ["Bob"]))
    unheld = cards.deck.first_where(card => not held.has(card)) else panic("a hand is small")
    wait(13s)
    expect send("Ann", unheld.label()) == "You don't have {unheld.label()}.\n"
    wait(2s)
    expect receive("Ann").starts_with("Ann is out of time")

    _ = tasks.all(() => play_to_end("Bob"), () => read_to_end("Ann"))
    expect send("Ann", "start").contains("Your turn.")
    wait(89s)
    expect receive("Ann") == ""
  })
}

test "playing a card wins back the full time" with scenarios {
  with_server(() => {
    start_game(3, ["Ann", "Bob"])
    _ = receive("Ann")
    wait(93s)  // An earlier card would be too late.
    _ = receive("Ann")
    _ = send("Ann", offered(next_prompt("Ann", others: ["Bob"]))[0])
    _ = next_prompt("Ann", others: ["Bob"])
    wait(80s)
    expect receive("Ann") == ""
  })
}

test "a card that arrives as time runs out isn't played twice" with scenarios {
  with_server(() => {
    start_game(3, ["Ann", "Bob"])
    began = checkpoint()
    card = offered(receive("Ann"))[0]
    wait(90s - Duration.from_ms(checkpoint().at - began.at + each(-1, 0, 1)))
    _ = simulate(only: [], () => send("Ann", card))
    expect receive("Bob").count("Ann plays") == 1
  })
}
