// A shutdown says goodbye, and waits for nothing that guests are doing.
import random
import server/scenarios { checkpoint, close, send_sigterm }
import ../main { with_known_deal, with_server }
import ../transcript { code_in, offered }
import ./helpers/client { receive, send, send_part }
import ./helpers/expected { greeting, line_too_long, no_seat, shutting_down }
import ./helpers/steps { arrive, start_game }

fn expect_prompt_shutdown(name: Str) {
  since = checkpoint()
  send_sigterm()
  expect since.exit_codes() == [0]
  expect checkpoint().at - since.at < 1000
  expect receive(name) == shutting_down
}

test "a shutdown says goodbye, and doesn't wait for an idle guest" with scenarios {
  with_server(() => {
    arrive(["Ann"])
    expect_prompt_shutdown("Ann")
  })
}

test "a shutdown doesn't wait for a game" with scenarios {
  with_server(() => {
    start_game(5, ["Ann"])
    _ = send("Ann", offered(receive("Ann"))[0])
    expect_prompt_shutdown("Ann")
  })
}

test "a shutdown doesn't wait for a game that stands still, and no code outlives it"
    with scenarios {
  with_server(() => {
    start_game(3, ["Ann"])
    code = code_in(receive("Ann"))
    close("Ann")
    arrive(["Bob"])
    expect_prompt_shutdown("Bob")
    scenarios.start([])
    expect send("caller", "back {code}") == greeting + no_seat
  })
}

test "a shutdown doesn't wait for an overlong line to end" with scenarios {
  with_server(() => {
    start_game(3, ["Ann", "Bob"])
    _ = send_part("Bob", "x".repeat(300))
    expect_prompt_shutdown("Bob")
  })
}

test "a shutdown doesn't wait for a half-typed name or code, and runs neither" with scenarios {
  with_server(() => {
    start_game(3, ["Ann", "Bob"])
    for name in ["Ann", "Bob"] { _ = receive(name) }
    expect send_part("first", "An") == greeting and send_part("second", "back ABC") == greeting
    expect_prompt_shutdown("Ann")
    for name in ["Bob", "first", "second"] { expect receive(name) == shutting_down }
  })
}

test "however far a caller has got, and whatever they've half typed, a shutdown is just as quick"
    with scenarios {
  lines = each("", "\n", "back ABC\n", "Ann\n", "Ann\nopen\n", "Ann\nstart\n")
  part = each("A", "An\r", " ", "quit", "back ABC", "GET /", "x".repeat(256)[..])
  is_one_write = each(false, true)
  times = ["", part].map(typed => {
    var elapsed = 0
    with_server(() => {
      pieces: List<Text> = if is_one_write { [lines + typed] } else { [lines, typed] }
      for piece in pieces { _ = send_part("caller", piece) }
      since = checkpoint()
      expect_prompt_shutdown("caller")
      elapsed = checkpoint().at - since.at
    })

    elapsed
  })

  expect times[0] == times[1]
}

// Each piece would be a command by itself, unless it's too short for that.
fn random_pieces(edit rng: random.Rng) -> List<Text> {
  List.filled_by(1 + rng.below(3), _ => {
    size = rng.choice([1, 6, 250, 256, 257, 258, 300, 70_000]) else panic("there are sizes")
    Text("start".pad_start(size).last_bytes(size))
  })
}

fn reply_to(line: Str) -> Str {
  if line.size > 256 { return line_too_long }
  if line.trim() == "start" { return "The game has already started.\n" }
  "That isn't a command. Type help for a list.\n"
}

test "whatever a player has half typed, they're sent their game, one reply a line, and a goodbye" (
  seed: u32,
) with scenarios {
  var rng = random.new(seed)
  with_known_deal(() => {
    start_game(3, ["Ann", "Bob", "Cat"])
    _ = receive("Cat")
    for (order, report) in [
      ("S3", "Ann plays S3. The wind swings to ENE.\nWaiting for Bob...\n"),
      ("leave", "Ann leaves. A computer takes over as Ann's regent.\n"),
    ] {
      pieces = random_pieces(edit rng)
      interrupted = rng.below(pieces.size)
      for at, piece in pieces {
        expect send_part("Cat", piece) == ""
        if at != interrupted { continue }
        _ = send("Ann", order)
        expect receive("Cat") == report
      }

      if rng.below(2) == 0 { expect send_part("Cat", "\r") == "" }
      expect send("Cat", "\nstart") == reply_to(pieces.join("")) + reply_to("start")
    }

    expect send_part("Cat", "start\nst") == reply_to("start")
    for piece in random_pieces(edit rng) { expect send_part("Cat", piece) == "" }
    expect_prompt_shutdown("Cat")
  })
}
