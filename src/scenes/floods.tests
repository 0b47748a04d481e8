// Too much talk: the allowances for it, and listeners who fall behind.
import tasks
import server/scenarios { checkpoint, close, wait, write_bytes }
import ../main { with_known_deal, with_server }
import ../transcript { code_in, offered }
import ./helpers/client { read_slowly, read_until, receive, send, send_part, wait_until }
import ./helpers/expected { keep_code, missing_talk, not_plain, too_much_talk }
import ./helpers/steps { arrive, come_back, expect_miss_at, gather, seat_slow_bob, start_game }

const full_line: Text = "say {"x".repeat(252)}\n"

fn full_lines_from(name: Str, count: Size) -> Text {
  "{name} says: {"x".repeat(252)}\n".repeat(count)
}

// The guest says this many of the longest lines, as fast as they're allowed to.
fn flood(name: Str, count: Int) {
  for _ in 0..count / 10 {
    expect send_part(name, full_line.repeat(10)) == full_lines_from(name, 10)
    wait(20s)
  }
}

test "a speaker has 10 lines and regains one each 2 seconds, even if they come back"
    with scenarios {
  with_server(() => {
    start_game(3, ["Ann", "Bob"])
    code = code_in(receive("Ann"))
    _ = receive("Bob")
    began = checkpoint()
    ten = List.filled_by(10, at => "Ann says: {at + 1}\n").join("")
    expect send("Ann", List.filled_by(12, at => "say {at + 1}").join("\n"))
      == ten + too_much_talk.repeat(2)
    expect receive("Bob") == ten
    expect send("Ann", "say\nsay \u{1b}\nsay {code}") == "Say what?\n{not_plain}{keep_code}"

    close("Ann")
    _ = come_back("Ann", code)
    _ = receive("Bob")
    wait_until(began, 3s)
    expect send("Ann", "say 13\nsay 14") == "Ann says: 13\n{too_much_talk}"
    expect receive("Bob") == "Ann says: 13\n"
    flood("Bob", 10)
  })
}

test "a table has 50 lines and regains one each 0.4 seconds, under however many names"
    with scenarios {
  with_server(() => {
    names: List<Str> = ["Mal1", "Mal2", "Mal3", "Mal4", "Mal5", "Mal6"]
    arrive(names)
    _ = send("Ann", "Ann\nopen 3")
    began = checkpoint()
    replies = tasks.map_index(6, at => {
      _ = tasks.sleep(10ms * at)
      send(names[at], "join Ann\n{full_line.repeat(10)}quit")
    })

    expect replies.map(reply => reply.count(too_much_talk)) == [0, 0, 0, 0, 0, 10]
    expect receive("Ann").count(" says: ") == 50
    wait_until(began, 1s)
    expect send("Ann", "say 1\nsay 2\nsay 3") == "Ann says: 1\nAnn says: 2\n{too_much_talk}"
  })
}

test "a guest who keeps up hears all of a flood" with scenarios {
  with_server(() => {
    gather()
    (_, heard) = tasks.all(
      () => {
        flood("Bob", 800)
        _ = send("Bob", "say done")
      },
      () => read_until("Ann", "done"),
    )
    expect heard == full_lines_from("Bob", 800) + "Bob says: done\n"
  })
}

test "a guest who is less than 16 KB behind misses nothing" with scenarios {
  with_server(() => {
    gather()
    flood("Bob", 180)  // That's 46 KB, and a simulated machine takes 32.
    expect receive("Ann") == full_lines_from("Bob", 180)
  })
}

test "a guest who is behind with a flood misses only talk, and hears again once they catch up"
    with scenarios {
  with_known_deal(() => {
    gather()
    flood("Ann", 600)
    wait(70s)  // Bob would be cut off by now if the server were waiting to send.
    _ = send("Ann", "start\nS3")
    flood("Ann", 10)

    (talk, rest) = receive("Bob").cut_text(missing_talk)
    expect talk == full_lines_from("Ann", talk.lines().size)
    game = rest else panic("Bob wasn't told of the gap")
    expect game.starts_with("The hooks are lowered.") and game.contains("Ann plays S3.")
    expect game.ends_with("Your turn. Follow with a gale.\n")
    _ = send("Ann", "say sorry")
    expect receive("Bob") == "Ann says: sorry\n"
    expect send("Bob", "W3").starts_with("Bob plays W3.")
  })
}

test "a guest who is behind for reasons of their own still hears what is said" with scenarios {
  with_server(() => {
    gather()
    _ = write_bytes("Ann", "rules\n".repeat(200), 0s)
    wait(1s)
    _ = send("Bob", "say ready?")
    expect receive("Ann").count("\nBob says: ready?\n") == 1
  })
}

test "even a refused line finds out that a listener has caught up" with scenarios {
  with_server(() => {
    gather()
    flood("Bob", 200)
    expect receive("Ann").ends_with(missing_talk)
    expect send("Bob", "say") == "Say what?\n"
    _ = write_bytes("Ann", "rules\n".repeat(200), 0s)
    wait(1s)
    _ = send("Bob", "say ready?")
    expect receive("Ann").count("\nBob says: ready?\n") == 1
  })
}

test "a long paste and a slow listener delay neither the speaker's card nor the news of her miss"
    with scenarios {
  with_server(() => {
    bob = seat_slow_bob()
    began = checkpoint()
    card = offered(send("Ann", "start"))[0]
    is_late = each(false, true)
    wait_until(began, 80s)
    (_, heard) = tasks.all(
      () => {
        reply = send_part("Ann", full_line.repeat(500))
        wait_until(began, 81s)
        if is_late {
          expect_miss_at("Ann", began, 90s)
          wait_until(began, 91s)
        }

        expect send_part("Ann", "{card}\n")
          .starts_with(if is_late { "Too late." } else { "Ann plays {card}." })
        expect reply == full_lines_from("Ann", 10) + too_much_talk.repeat(490)
      },
      () => read_slowly(bob, 512, "Your turn."),
    )
    expect heard.contains(full_lines_from("Ann", 10)) and heard.count("Ann says") == 10
  })
}

test "an endless flood doesn't keep a slow reader from their prompt" with scenarios {
  with_server(() => {
    bob = seat_slow_bob()
    _ = send("Cat", "Cat\njoin Ann")
    began = checkpoint()
    card = offered(send("Ann", "start"))[0]
    _ = tasks.all(
      () => {
        expect not read_slowly(bob, 50, "Your turn.").contains(" is cut off")
        expect checkpoint().at - began.at < 10_000
      },
      () => {
        for _ in 0..100 { _ = send_part("Cat", full_line.repeat(100)) }
      },
      () => {
        _ = tasks.sleep(4.9s)
        _ = send("Ann", card)
      },
    )
    expect send("Cat", "look").starts_with("Round 1 of 3.")
  })
}
