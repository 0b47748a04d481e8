// What can be said, and who hears it.
import tasks
import server/scenarios { checkpoint, close, wait, write_bytes }
import ../main { with_known_deal, with_server }
import ../transcript { code_in, last_card, offered }
import ./helpers/client { receive, send, wait_until }
import ./helpers/expected { cut_off, greeting, line_too_long, no_table, not_plain }
import ./helpers/steps {
  arrive, come_back, expect_miss_at, gather, next_prompt, play_to_end, start_game,
}

// Of the guests in `gather`, the speaker and `others` get just this line, and the rest nothing.
fn expect_heard(speaker: Str, text: Str, others: [Str]) {
  line = "{speaker} says: {text}\n"
  expect send(speaker, "say {text}") == line
  for name in others { expect receive(name) == line }
  for name in ["Dan", "Eve"] { expect receive(name) == "" }
}

test "what is said reaches those at the table, and nobody elsewhere or later" with scenarios {
  with_server(() => {
    gather()
    line = "Ann says: Wait for  Cat, s'il vous plaît!\n"
    expect send("Ann", "  SAY   Wait for  Cat, s'il vous plaît!  \r") == line
    expect receive("Bob") == line
    for name in ["Dan", "Eve"] { expect receive(name) == "" }
    arrive(["Cat"])
    expect send("Cat", "join Ann")
      == "Cat sits down. At the table: Ann, Bob, Cat (3 of 3 seats).\nAnn can type start.\n"
  })
}

test "saying a card or a command runs neither, and wins no time" with scenarios {
  with_server(() => {
    gather()
    began = checkpoint()
    card = offered(send("Ann", "start"))[0]
    _ = receive("Bob")
    looks = [send("Ann", "look"), send("Bob", "look")]
    wait_until(began, 30s)
    expect_heard("Ann", card, others: ["Bob"])
    wait_until(began, 60s)
    expect_heard("Bob", "quit", others: ["Ann"])
    expect [send("Ann", "look"), send("Bob", "look")] == looks
    expect_miss_at("Ann", began, 90s)
  })
}

test "talk just after a miss isn't too late, and doesn't clear the miss" with scenarios {
  with_known_deal(() => {
    gather()
    began = checkpoint()
    _ = send("Ann", "start")
    wait_until(began, 90s)
    played = last_card(receive("Ann"), "Ann")
    card = offered(receive("Bob"))[0]
    wait_until(began, 91s)
    expect_heard("Ann", "sorry", others: ["Bob"])
    wait_until(began, 92s)
    expect send("Ann", "N1") == "Too late. A computer played {played} for you.\n"
    _ = send("Bob", card)
    _ = next_prompt("Ann", others: ["Bob"])
    expect_miss_at("Ann", checkpoint(), 15s)
  })
}

test "only the speaker is told that they have no table, no text or no plain text" with scenarios {
  with_server(() => {
    gather()
    for line in ["say hello", "say", "say \u{1b}"] { expect send("Eve", line) == no_table }

    expect send("Bob", "say   ") == "Say what?\n"
    for line in ["say hi\rAnn plays N1.", "say \u{1b}[2J", "say hi\t", "say\thi", "say hi\r\r"] {
      expect send("Bob", line) == not_plain
    }

    expect receive("Ann") == ""
  })
}

test "any character can be said but a control, and broken UTF-8 isn't passed on" with scenarios {
  with_server(() => {
    gather()
    for byte in 0..=255 {
      if byte == '\n' { continue }
      wait(2s)
      text = "a{Char(u8(byte))}z"
      is_control = byte <= 0x1f or 0x7f <= byte <= 0x9f
      expect send("Bob", "say {text}") == if is_control { not_plain } else { "Bob says: {text}\n" }
      expect receive("Ann") == if is_control { "" } else { "Bob says: {text}\n" }
    }

    expect_heard("Bob", "Ещё? もう一回 \u{200f}עוד 🌬\u{a0}", others: ["Ann"])
    _ = write_bytes("Bob", concat(["say ", [0x9b], "2J\n"]), 1s)
    expect write_bytes("Ann", "", 1s).bytes() == "Bob says: \u{fffd}2J\n"
  })
}

test "what is said may fill a line, and none of a longer one is passed on" with scenarios {
  with_server(() => {
    gather()
    expect_heard("Bob", "x".repeat(252), others: ["Ann"])
    expect send("Bob", "say {"x".repeat(253)}") == line_too_long
    expect receive("Ann") == ""
  })
}

test "someone who was away isn't told what was said, and can talk once they're back"
    with scenarios {
  with_server(() => {
    gather()
    _ = send("Ann", "start")
    code = code_in(receive("Bob"))
    look = send("Bob", "look")
    close("Bob")
    expect receive("Ann") == cut_off("Bob")
    expect_heard("Ann", "are you there?", others: [])
    expect come_back("Bob", code) == look
    expect receive("Ann") == "Bob is back.\n"
    expect_heard("Bob", "back now", others: ["Ann"])
  })
}

test "someone who has left hears nothing until they join again" with scenarios {
  with_server(() => {
    gather()
    card = offered(send("Ann", "start"))[0]
    _ = send("Bob", "leave")
    _ = receive("Ann")
    expect_heard("Ann", "bye", others: [])
    _ = write_bytes("Ann", "{card}\n", 0s)
    _ = play_to_end("Ann")
    expect receive("Bob") == ""
    _ = send("Bob", "join Ann")
    _ = receive("Ann")
    expect_heard("Bob", "again?", others: ["Ann"])
  })
}

test "say alone is a name, and help lists the command" with scenarios {
  with_server(() => {
    expect send("caller", "say hello").starts_with("{greeting}A name is 1 to 16 letters")
    expect send("caller", "say").starts_with("Welcome to the cloud, say.\n")
    expect send("caller", "help").contains("\n  say TEXT ")
  })
}

test "when several talk at once, they all hear every line, in one order" with scenarios {
  with_server(() => {
    names: List<Str> = ["Ann", "Bob", "Cat"]
    start_game(3, names)
    for name in names { _ = receive(name) }
    lines = List.filled_by(10, number => "say {number}").join("\n")
    heard = simulate(only: [], () => tasks.map(names, name => send(name, lines)))
    expect heard.all(text => text == heard[0]) and heard[0].lines().size == 30
    for name in names {
      expect heard[0].lines().filter_map(line => line.strip_prefix("{name} says: ")?.to_int())
        == List.filled_by(10, number => number)
    }
  })
}
