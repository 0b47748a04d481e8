// Players whose machines stop taking text.
import net
import random
import server/scenarios { Checkpoint, checkpoint, wait, write_bytes }
import ../main { with_known_deal, with_server }
import ../transcript { code_in }
import ./helpers/client { open_socket, read_slowly, read_until, receive, send, wait_until }
import ./helpers/expected { cut_off }
import ./helpers/steps { play_to_end, seat_slow_bob, start_game }

// A simulated machine takes 32 KB that its guest hasn't read. Asking for more makes it take nothing
// further, just as if its link were dead, until they read.
const fill_machine: Text = "rules\n".repeat(30)

// Ann's link is dead from the start of her game with Bob. Returns her socket, and when that was.
fn start_on_dead_link() -> (net.Conn, Checkpoint) {
  ann = open_socket("Ann\nopen 3\n{fill_machine}")
  wait(1s)
  _ = send("Bob", "Bob\njoin Ann")
  wait(5m)
  expect receive("Bob") == ""  // Between games, that doesn't unseat her.
  began = checkpoint()
  _ = Net.write(ann, "start\n")
  expect receive("Bob").ends_with("Waiting for Ann...\n")
  (ann, began)
}

test "a player who types but never reads is cut off, and delays nobody's replies" with scenarios {
  with_server(() => {
    start_game(3, ["Ann", "Bob"])
    _ = receive("Bob")
    _ = write_bytes("Ann", "rules\n".repeat(200), 0s)
    wait(55s)
    expect send("Bob", "look").ends_with("Waiting for Ann...\n")
    wait(10s)
    transcript = play_to_end("Bob")
    expect transcript.starts_with(cut_off("Ann"))
    expect transcript.count("Ann plays") == 27
  })
}

test "a player whose link is dead is away after 60 seconds, with no miss, and can come back"
    with scenarios {
  // Her code never reaches her, but a known deal always has the same one.
  var code = ""
  with_known_deal(() => { code = code_in(send("Ann", "Ann\nstart")) })
  with_known_deal(() => {
    (ann, began) = start_on_dead_link()
    expect read_until("Bob", "Your turn.").starts_with("{cut_off("Ann")}Ann plays ")
    expect 60_000 < checkpoint().at - began.at <= 65_000
    expect Net.write(ann, "look\n") is :closed
    expect send("second", "back {code}").contains("Welcome back, Ann.")
  })
}

test "a player whose link recovers stays connected, and has their full turn" with scenarios {
  with_server(() => {
    (ann, began) = start_on_dead_link()
    wait_until(began, each(1s, 20s, 59s))
    _ = read_slowly(ann, 64 << 10, "Your turn.")
    expect read_until("Bob", "Your turn.").starts_with("Ann is out of time")
    expect 90_000 <= checkpoint().at - began.at < 91_000
    _ = read_slowly(ann, 64 << 10, "Ann is out of time")
  })
}

test "whoever causes text, and when, a player is cut off 60 to 65 seconds after they last take any" (
  seed: u32,
) with scenarios {
  var rng = random.new(seed)
  with_server(() => {
    bob = seat_slow_bob()
    _ = Net.write(bob, fill_machine)
    wait(10s)
    var last_taken = checkpoint()
    _ = send("Ann", "start")
    for _ in 0..12 {
      pause = rng.choice([0s, 300ms, 1s, 7s, 25s, 59s]) else panic("there are pauses")
      if checkpoint().at - last_taken.at + pause.ms() > 59_500 { break }
      wait(pause)
      match rng.below(5) {
        0 => _ = write_bytes("Ann", "say hello?\n", 0s)
        1 => _ = Net.write(bob, "look\n")
        2 => _ = Net.write(bob, fill_machine)  // This fills the server's socket too.
        else => {
          var received = List<u8>()
          expect Net.read(bob, edit received, 1 + rng.below(300)) is :ok(_)
          last_taken = checkpoint()
        }
      }
    }

    wait_until(last_taken, 59.8s)
    expect not receive("Ann").contains(cut_off("Bob"))
    _ = read_until("Ann", cut_off("Bob"))
    expect checkpoint().at - last_taken.at <= 65_000
  })
}
