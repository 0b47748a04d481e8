// These tests run the real main on a simulated network and clock, so a wait takes no time and a
// race can be repeated.
import net
import random
import tasks
import server/scenarios { Checkpoint, checkpoint, close, wait, write_bytes }
import ./cards
import ./transcript { code_in, last_card, offered }
import ./scenes/helpers/client {
  open_socket, read_slowly, read_until, receive, send, send_part, wait_until,
}
import ./scenes/helpers/expected {
  cut_off, greeting, keep_code, missing_talk, not_plain, too_much_talk,
}
import ./scenes/helpers/steps {
  arrive, come_back, expect_miss_at, gather, next_prompt, play_to_end, seat_slow_bob, start_game,
}

pub fn with_server(scenario: fn()) {
  scenarios.run(main, settings: ["--listen", "127.0.0.1:8090"], scenario)
}

test "a player who types but never reads is cut off, and delays nobody's replies" with scenarios {
  with_server(() => {
    start_game(3, ["Ann", "Bob"])
    _ = receive("Bob")
    _ = write_bytes("Ann", "rules\n".repeat(200), 0s)
    wait(55s)
    expect send("Bob", "look").ends_with("Waiting for Ann...\n")
    wait(10s)
    transcript = play_to_end("Bob")
    expect transcript.starts_with(cut_off("Ann"))
    expect transcript.count("Ann plays") == 27
  })
}

// Every round has the same deal. The first seat's only gale is S3, the second's is W3, and the
// third has ENE3 and E3.
pub fn with_known_deal(scenario: fn()) {
  var deck = copy cards.deck
  for (at, label) in [(0, "S3"), (9, "W3"), (18, "ENE3"), (19, "E3")] {
    deck.swap(at, deck.find(cards.one(label)) else panic("the deck is whole"))
  }

  scenarios.run(
    () => {
      with Random = lobby.stacked(List.filled(4, deck)) { main() }
    },
    settings: ["--listen", "127.0.0.1:8090"],
    scenario,
  )
}

// Of the guests in `gather`, the speaker and `others` get just this line, and the rest nothing.
fn expect_heard(speaker: Str, text: Str, others: [Str]) {
  line = "{speaker} says: {text}\n"
  expect send(speaker, "say {text}") == line
  for name in others { expect receive(name) == line }
  for name in ["Dan", "Eve"] { expect receive(name) == "" }
}

test "what is said reaches those at the table, and nobody elsewhere or later" with scenarios {
  with_server(() => {
    gather()
    line = "Ann says: Wait for  Cat, s'il vous plaît!\n"
    expect send("Ann", "  SAY   Wait for  Cat, s'il vous plaît!  \r") == line
    expect receive("Bob") == line
    for name in ["Dan", "Eve"] { expect receive(name) == "" }
    arrive(["Cat"])
    expect send("Cat", "join Ann")
      == "Cat sits down. At the table: Ann, Bob, Cat (3 of 3 seats).\nAnn can type start.\n"
  })
}

test "saying a card or a command runs neither, and wins no time" with scenarios {
  with_server(() => {
    gather()
    began = checkpoint()
    card = offered(send("Ann", "start"))[0]
    _ = receive("Bob")
    looks = [send("Ann", "look"), send("Bob", "look")]
    wait_until(began, 30s)
    expect_heard("Ann", card, others: ["Bob"])
    wait_until(began, 60s)
    expect_heard("Bob", "quit", others: ["Ann"])
    expect [send("Ann", "look"), send("Bob", "look")] == looks
    expect_miss_at("Ann", began, 90s)
  })
}

test "talk just after a miss isn't too late, and doesn't clear the miss" with scenarios {
  with_known_deal(() => {
    gather()
    began = checkpoint()
    _ = send("Ann", "start")
    wait_until(began, 90s)
    played = last_card(receive("Ann"), "Ann")
    card = offered(receive("Bob"))[0]
    wait_until(began, 91s)
    expect_heard("Ann", "sorry", others: ["Bob"])
    wait_until(began, 92s)
    expect send("Ann", "N1") == "Too late. A computer played {played} for you.\n"
    _ = send("Bob", card)
    _ = next_prompt("Ann", others: ["Bob"])
    expect_miss_at("Ann", checkpoint(), 15s)
  })
}

test "only the speaker is told that they have no table, no text or no plain text" with scenarios {
  with_server(() => {
    gather()
    for line in ["say hello", "say", "say \u{1b}"] {
      expect send("Eve", line) == "You aren't at a table. Type help to see how to find one.\n"
    }

    expect send("Bob", "say   ") == "Say what?\n"
    for line in ["say hi\rAnn plays N1.", "say \u{1b}[2J", "say hi\t", "say\thi", "say hi\r\r"] {
      expect send("Bob", line) == not_plain
    }

    expect receive("Ann") == ""
  })
}

test "any character can be said but a control, and broken UTF-8 isn't passed on" with scenarios {
  with_server(() => {
    gather()
    for byte in 0..=255 {
      if byte == '\n' { continue }
      wait(2s)
      text = "a{Char(u8(byte))}z"
      is_control = byte <= 0x1f or 0x7f <= byte <= 0x9f
      expect send("Bob", "say {text}") == if is_control { not_plain } else { "Bob says: {text}\n" }
      expect receive("Ann") == if is_control { "" } else { "Bob says: {text}\n" }
    }

    expect_heard("Bob", "Ещё? もう一回 \u{200f}עוד 🌬\u{a0}", others: ["Ann"])
    _ = write_bytes("Bob", concat(["say ", [0x9b], "2J\n"]), 1s)
    expect write_bytes("Ann", "", 1s).bytes() == "Bob says: \u{fffd}2J\n"
  })
}

test "what is said may fill a line, and none of a longer one is passed on" with scenarios {
  with_server(() => {
    gather()
    expect_heard("Bob", "x".repeat(252), others: ["Ann"])
    expect send("Bob", "say {"x".repeat(253)}") == "That line is too long.\n"
    expect receive("Ann") == ""
  })
}

test "someone who was away isn't told what was said, and can talk once they're back"
    with scenarios {
  with_server(() => {
    gather()
    _ = send("Ann", "start")
    code = code_in(receive("Bob"))
    look = send("Bob", "look")
    close("Bob")
    expect receive("Ann") == cut_off("Bob")
    expect_heard("Ann", "are you there?", others: [])
    expect come_back("Bob", code) == look
    expect receive("Ann") == "Bob is back.\n"
    expect_heard("Bob", "back now", others: ["Ann"])
  })
}

test "someone who has left hears nothing until they join again" with scenarios {
  with_server(() => {
    gather()
    card = offered(send("Ann", "start"))[0]
    _ = send("Bob", "leave")
    _ = receive("Ann")
    expect_heard("Ann", "bye", others: [])
    _ = write_bytes("Ann", "{card}\n", 0s)
    _ = play_to_end("Ann")
    expect receive("Bob") == ""
    _ = send("Bob", "join Ann")
    _ = receive("Ann")
    expect_heard("Bob", "again?", others: ["Ann"])
  })
}

test "say alone is a name, and help lists the command" with scenarios {
  with_server(() => {
    expect send("caller", "say hello").starts_with("{greeting}A name is 1 to 16 letters")
    expect send("caller", "say").starts_with("Welcome to the cloud, say.\n")
    expect send("caller", "help").contains("\n  say TEXT ")
  })
}

test "when several talk at once, they all hear every line, in one order" with scenarios {
  with_server(() => {
    names: List<Str> = ["Ann", "Bob", "Cat"]
    start_game(3, names)
    for name in names { _ = receive(name) }
    lines = List.filled_by(10, number => "say {number}").join("\n")
    heard = simulate(only: [], () => tasks.map(names, name => send(name, lines)))
    expect heard.all(text => text == heard[0]) and heard[0].lines().size == 30
    for name in names {
      expect heard[0].lines().filter_map(line => line.strip_prefix("{name} says: ")?.to_int())
        == List.filled_by(10, number => number)
    }
  })
}

const full_line: Text = "say {"x".repeat(252)}\n"

fn full_lines_from(name: Str, count: Size) -> Text {
  "{name} says: {"x".repeat(252)}\n".repeat(count)
}

// The guest says this many of the longest lines, as fast as they're allowed to.
fn flood(name: Str, count: Int) {
  for _ in 0..count / 10 {
    expect send_part(name, full_line.repeat(10)) == full_lines_from(name, 10)
    wait(20s)
  }
}

test "a speaker has 10 lines and regains one each 2 seconds, even if they come back"
    with scenarios {
  with_server(() => {
    start_game(3, ["Ann", "Bob"])
    code = code_in(receive("Ann"))
    _ = receive("Bob")
    began = checkpoint()
    ten = List.filled_by(10, at => "Ann says: {at + 1}\n").join("")
    expect send("Ann", List.filled_by(12, at => "say {at + 1}").join("\n"))
      == ten + too_much_talk.repeat(2)
    expect receive("Bob") == ten
    expect send("Ann", "say\nsay \u{1b}\nsay {code}") == "Say what?\n{not_plain}{keep_code}"

    close("Ann")
    _ = come_back("Ann", code)
    _ = receive("Bob")
    wait_until(began, 3s)
    expect send("Ann", "say 13\nsay 14") == "Ann says: 13\n{too_much_talk}"
    expect receive("Bob") == "Ann says: 13\n"
    flood("Bob", 10)
  })
}

test "a table has 50 lines and regains one each 0.4 seconds, under however many names"
    with scenarios {
  with_server(() => {
    names: List<Str> = ["Mal1", "Mal2", "Mal3", "Mal4", "Mal5", "Mal6"]
    arrive(names)
    _ = send("Ann", "Ann\nopen 3")
    began = checkpoint()
    replies = tasks.map_index(6, at => {
      _ = tasks.sleep(10ms * at)
      send(names[at], "join Ann\n{full_line.repeat(10)}quit")
    })

    expect replies.map(reply => reply.count(too_much_talk)) == [0, 0, 0, 0, 0, 10]
    expect receive("Ann").count(" says: ") == 50
    wait_until(began, 1s)
    expect send("Ann", "say 1\nsay 2\nsay 3") == "Ann says: 1\nAnn says: 2\n{too_much_talk}"
  })
}

test "a guest who keeps up hears all of a flood" with scenarios {
  with_server(() => {
    gather()
    (_, heard) = tasks.all(
      () => {
        flood("Bob", 800)
        _ = send("Bob", "say done")
      },
      () => read_until("Ann", "done"),
    )
    expect heard == full_lines_from("Bob", 800) + "Bob says: done\n"
  })
}

test "a guest who is less than 16 KB behind misses nothing" with scenarios {
  with_server(() => {
    gather()
    flood("Bob", 180)  // That's 46 KB, and a simulated machine takes 32.
    expect receive("Ann") == full_lines_from("Bob", 180)
  })
}

test "a guest who is behind with a flood misses only talk, and hears again once they catch up"
    with scenarios {
  with_known_deal(() => {
    gather()
    flood("Ann", 600)
    wait(70s)  // Bob would be cut off by now if the server were waiting to send.
    _ = send("Ann", "start\nS3")
    flood("Ann", 10)

    (talk, rest) = receive("Bob").cut_text(missing_talk)
    expect talk == full_lines_from("Ann", talk.lines().size)
    game = rest else panic("Bob wasn't told of the gap")
    expect game.starts_with("The hooks are lowered.") and game.contains("Ann plays S3.")
    expect game.ends_with("Your turn. Follow with a gale.\n")
    _ = send("Ann", "say sorry")
    expect receive("Bob") == "Ann says: sorry\n"
    expect send("Bob", "W3").starts_with("Bob plays W3.")
  })
}

test "a guest who is behind for reasons of their own still hears what is said" with scenarios {
  with_server(() => {
    gather()
    _ = write_bytes("Ann", "rules\n".repeat(200), 0s)
    wait(1s)
    _ = send("Bob", "say ready?")
    expect receive("Ann").count("\nBob says: ready?\n") == 1
  })
}

test "a long paste and a slow listener delay neither the speaker's card nor the news of her miss"
    with scenarios {
  with_server(() => {
    bob = seat_slow_bob()
    began = checkpoint()
    card = offered(send("Ann", "start"))[0]
    is_late = each(false, true)
    wait_until(began, 80s)
    (_, heard) = tasks.all(
      () => {
        reply = send_part("Ann", full_line.repeat(500))
        wait_until(began, 81s)
        if is_late {
          expect_miss_at("Ann", began, 90s)
          wait_until(began, 91s)
        }

        expect send_part("Ann", "{card}\n")
          .starts_with(if is_late { "Too late." } else { "Ann plays {card}." })
        expect reply == full_lines_from("Ann", 10) + too_much_talk.repeat(490)
      },
      () => read_slowly(bob, 512, "Your turn."),
    )
    expect heard.contains(full_lines_from("Ann", 10)) and heard.count("Ann says") == 10
  })
}

test "an endless flood doesn't keep a slow reader from their prompt" with scenarios {
  with_server(() => {
    bob = seat_slow_bob()
    _ = send("Cat", "Cat\njoin Ann")
    began = checkpoint()
    card = offered(send("Ann", "start"))[0]
    _ = tasks.all(
      () => {
        expect not read_slowly(bob, 50, "Your turn.").contains(" is cut off")
        expect checkpoint().at - began.at < 10_000
      },
      () => {
        for _ in 0..100 { _ = send_part("Cat", full_line.repeat(100)) }
      },
      () => {
        _ = tasks.sleep(4.9s)
        _ = send("Ann", card)
      },
    )
    expect send("Cat", "look").starts_with("Round 1 of 3.")
  })
}

// A simulated machine takes 32 KB that its guest hasn't read. Asking for more makes it take nothing
// further, just as if its link were dead, until they read.
const fill_machine: Text = "rules\n".repeat(30)

// Ann's link is dead from the start of her game with Bob. Returns her socket, and when that was.
fn start_on_dead_link() -> (net.Conn, Checkpoint) {
  ann = open_socket("Ann\nopen 3\n{fill_machine}")
  wait(1s)
  _ = send("Bob", "Bob\njoin Ann")
  wait(5m)
  expect receive("Bob") == ""  // Between games, that doesn't unseat her.
  began = checkpoint()
  _ = Net.write(ann, "start\n")
  expect receive("Bob").ends_with("Waiting for Ann...\n")
  (ann, began)
}

test "a player whose link is dead is away after 60 seconds, with no miss, and can come back"
    with scenarios {
  // Her code never reaches her, but a known deal always has the same one.
  var code = ""
  with_known_deal(() => { code = code_in(send("Ann", "Ann\nstart")) })
  with_known_deal(() => {
    (ann, began) = start_on_dead_link()
    expect read_until("Bob", "Your turn.").starts_with("{cut_off("Ann")}Ann plays ")
    expect 60_000 < checkpoint().at - began.at <= 65_000
    expect Net.write(ann, "look\n") is :closed
    expect send("second", "back {code}").contains("Welcome back, Ann.")
  })
}

test "a player whose link recovers stays connected, and has their full turn" with scenarios {
  with_server(() => {
    (ann, began) = start_on_dead_link()
    wait_until(began, each(1s, 20s, 59s))
    _ = read_slowly(ann, 64 << 10, "Your turn.")
    expect read_until("Bob", "Your turn.").starts_with("Ann is out of time")
    expect 90_000 <= checkpoint().at - began.at < 91_000
    _ = read_slowly(ann, 64 << 10, "Ann is out of time")
  })
}

test "whoever causes text, and when, a player is cut off 60 to 65 seconds after they last take any" (
  seed: u32,
) with scenarios {
  var rng = random.new(seed)
  with_server(() => {
    bob = seat_slow_bob()
    _ = Net.write(bob, fill_machine)
    wait(10s)
    var last_taken = checkpoint()
    _ = send("Ann", "start")
    for _ in 0..12 {
      pause = rng.choice([0s, 300ms, 1s, 7s, 25s, 59s]) else panic("there are pauses")
      if checkpoint().at - last_taken.at + pause.ms() > 59_500 { break }
      wait(pause)
      match rng.below(5) {
        0 => _ = write_bytes("Ann", "say hello?\n", 0s)
        1 => _ = Net.write(bob, "look\n")
        2 => _ = Net.write(bob, fill_machine)  // This fills the server's socket too.
        else => {
          var received = List<u8>()
          expect Net.read(bob, edit received, 1 + rng.below(300)) is :ok(_)
          last_taken = checkpoint()
        }
      }
    }

    wait_until(last_taken, 59.8s)
    expect not receive("Ann").contains(cut_off("Bob"))
    _ = read_until("Ann", cut_off("Bob"))
    expect checkpoint().at - last_taken.at <= 65_000
  })
}
