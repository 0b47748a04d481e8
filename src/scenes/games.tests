// Playing games, with people and with computers.
import tasks
import server/scenarios { checkpoint, close, wait, write_bytes }
import ../cards { Card }
import ../main { with_server }
import ../referee
import ../transcript { cards_in, code_in, ending, offered }
import ./helpers/client { open_socket, read_slowly, receive, send }
import ./helpers/expected { cut_off }
import ./helpers/steps { arrive, play_to_end, start_game }

// Until a card is played, only the guest who was dealt it may read of it.
fn expect_no_peeking(transcript: Str) {
  for round in transcript.split_text("== Round").list()[1..] {
    var known = cards_in(round.lines()[1])
    expect known.size == 9
    for line in round.lines() {
      if line.contains(" plays ") { known.push(cards_in(line)[0]) }
      expect cards_in(line).all(card => known.has(card))
    }
  }
}

test "three people play a whole game, see only their own hands, and can play again" with scenarios {
  with_server(() => {
    names: List<Str> = ["Ann", "Bob", "Cat"]
    start_game(3, names)
    transcripts = tasks.map(names, name => play_to_end(name))
    for transcript in transcripts {
      expect transcript.count("== Round") == 3 and transcript.count("Your turn.") == 27
      expect transcript.count(" hooks the ") == 27
      expect ending(transcript) == ending(transcripts[0])
      expect_no_peeking(transcript)
    }

    expect send("Ann", "start").contains("== Round 1 of 3 ==")
  })
}

test "a referee agrees with all that each player is told, and no hand is ever dealt again"
    with scenarios {
  with_server(() => {
    seat_count = each(3, 4, 5)
    people: List<Str> = ["Ann", "Bob", "Cat"]
    names = people[..each(1, 3)]
    start_game(seat_count, names)
    var hands = List<Set<Card>>()
    for game in 0..2 {
      if game > 0 { _ = write_bytes("Ann", "start\n", 0s) }
      transcripts = tasks.map(names, name => play_to_end(name))
      for seat, transcript in transcripts {
        deals = referee.check_game(transcript, first_computer: names.size)
        if seat == 0 { hands.append(deals.flat_map(deal => copy deal)) }

        // The hand that they were shown is the one that their seat played.
        for round, text in transcript.split_text("== Round").list()[1..] {
          expect Set.of(cards_in(text.lines()[1])) == deals[round][seat]
        }
      }
    }

    expect hands.all(hand => hands.count(other => other == hand) == 1)
  })
}

test "a play is refused out of turn, from another's hand, or off suit" with scenarios {
  with_server(() => {
    start_game(3, ["Ann", "Bob", "Cat"])
    (ann, bob) = (cards_in(receive("Ann")), cards_in(receive("Bob")))
    expect send("Bob", bob[0].label()) == "It's Ann's turn.\n"
    expect send("Ann", bob[0].label()) == "You don't have {bob[0].label()}.\n"

    lead = ann.first_where(card => bob.any(held => held.gust == card.gust)) else panic("odd deal")
    off_suit = bob.first_where(card => card.gust != lead.gust) else panic("odd deal")
    _ = send("Ann", lead.label())
    legal = offered(receive("Bob"))
    expect send("Bob", off_suit.label()) == "You must follow suit with a {lead.gust.name}.\n"
    expect send("Bob", "play {legal[0]}").starts_with("Bob plays {legal[0]}.")
  })
}

test "look shows the trick and only your own hand, and rules works anywhere" with scenarios {
  with_server(() => {
    start_game(3, ["Ann", "Bob", "Cat"])
    card = offered(receive("Ann"))[0]
    _ = send("Ann", card)
    dealt = cards_in(receive("Cat"))[..9]
    seen = send("Cat", "look")
    expect seen.contains("  Ann played {card}.\n") and seen.ends_with("Waiting for Bob...\n")
    expect cards_in(seen) == cards_in(card) + dealt
    prompt = receive("Bob")
    expect offered(send("Bob", "look")) == offered(prompt)

    arrive(["Dan"])
    expect send("Dan", "rules").contains("Follow suit if you can.")
    expect send("Dan", "open\nlook").count("At the table: Dan (1 of 4 seats).") == 2
  })
}

test "look says that a hand is empty once its last card is played" with scenarios {
  with_server(() => {
    names: List<Str> = ["Ann", "Bob", "Cat"]
    start_game(3, names)
    var last = 0
    for _ in 0..8 * 3 + 1 {
      for name in names { _ = receive(name) }
      looks = names.map(name => send(name, "look"))
      last = looks.find_where(look => look.contains("Your turn.")) else panic("it's someone's turn")
      _ = send(names[last], offered(looks[last])[0])
    }

    look = send(names[last], "look")
    expect look.contains("-- Trick 9 of 9.")
    expect look.ends_with("\nYour hand is empty.\nWaiting for {names[(last + 1) % 3]}...\n")
  })
}

test "computers fill a table of any size, and get up when the game is over" with scenarios {
  with_server(() => {
    seat_count = each(3, 4, 5)
    start_game(seat_count, ["Ann"])
    transcript = play_to_end("Ann")
    expect transcript.count("Your turn.") == 9 * seat_count
    expect transcript.count(" plays ") == 9 * seat_count * seat_count
    expect ending(transcript).contains("At the table: Ann (1 of {seat_count} seats).")
    expect_no_peeking(transcript)
  })
}

test "start opens a table if need be, and its computers play at a readable pace" with scenarios {
  with_server(() => {
    arrive(["Ann"])
    opening = send("Ann", "start")
    expect opening.contains("In order of play: Ann, King Boreas, Queen Zephyra, Sultan Simoom.")
    expect send("Ann", offered(opening)[0]).count(" plays ") == 1
    wait(800ms)
    text = receive("Ann")
    expect text.starts_with("King Boreas plays") and text.count(" plays ") == 1
  })
}

test "--pause sets the computers' pace, and someone alone hears of no time limit" with scenarios {
  with_server(options: ["--pause", "200ms"], () => {
    ann = open_socket("Ann\nstart\n")
    opening = read_slowly(ann, 64 << 10, "Your turn.")
    expect code_in(opening).size == 12 and not opening.contains("90 seconds")
    _ = Net.write(ann, "{offered(opening)[0]}\n")
    times = ["Ann", "King Boreas", "Queen Zephyra", "Sultan Simoom"].map(name => {
      var received = List<u8>()
      expect Net.read(ann, edit received, 4096) is :ok(_) and received.starts_with("{name} plays")
      checkpoint().at
    })

    // The runtime may end a wait a millisecond late, so that several can share a wakeup.
    for seat, at in times { expect 0 <= at - times[0] - 200 * seat <= 1 }
  })
}

test "one table's wait for a person doesn't hold up another's computers" with scenarios {
  with_server(() => {
    for i in 0..20 { start_game(3, ["slow{i}"]) }
    start_game(3, ["Ann"])
    expect play_to_end("Ann").count(" plays ") == 81
  })
}

test "a computer takes over from a player who leaves or is cut off, even on their turn"
    with scenarios {
  with_server(() => {
    start_game(3, ["Ann", "Bob", "Cat"])
    expect send("Ann", "leave").ends_with("You leave the table.\n")
    close("Cat")
    transcript = play_to_end("Bob")
    expect transcript.count("Ann's regent plays") == 27
    expect transcript.count("Cat plays") == 27
    expect ending(transcript).contains("At the table: Bob (1 of 3 seats).\nBob can type start")
    expect receive("Ann") == ""
  })
}

test "a newcomer who takes a departed player's name doesn't get their hand" with scenarios {
  with_server(() => {
    start_game(3, ["Ann", "Bob"])
    _ = send("Bob", "quit")
    close("Bob")
    wait(1s)
    arrive(["Bob"])
    expect send("Bob", "join Ann") == "That table is in the middle of a game.\n"
    _ = play_to_end("Ann")
    expect receive("Bob") == ""
  })
}

test "a game goes on when its players play, leave and hang up at the same time" with scenarios {
  with_server(() => {
    start_game(4, ["Ann", "Bob", "Cat", "Dan"])
    card = offered(receive("Ann"))[0]
    _ = simulate(
      only: [],
      () => tasks.all(
        () => write_bytes("Ann", "{card}\n{card}\nquit\n", 0s),
        () => write_bytes("Bob", "leave\n", 0s),
        () => close("Cat"),
      ),
    )
    wait(5s)
    text = receive("Dan")
    expect text.count(" leaves. A computer takes over") == 2 and text.count(cut_off("Cat")) == 1
    expect text.lines()
        .filter(line => line.contains("The wind swings"))
        .map(line => line.cut_text(" plays ").0)
      == ["Ann", "Bob's regent", "Cat"]
    expect text.contains("Ann plays {card}.") and text.count("Your turn.") == 1
  })
}
