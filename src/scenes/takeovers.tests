// Coming back by a code while the old connection is still open.
import tasks
import server/scenarios { checkpoint, wait, write_bytes }
import ../main { with_server }
import ../transcript { code_in, offered }
import ./helpers/client { read_until, receive, send, send_part, wait_until }
import ./helpers/expected { greeting, replaced }
import ./helpers/steps { start_game }

test "a code takes a seat over from its open connection, once in 5 seconds, and wins no time"
    with scenarios {
  with_server(() => {
    start_game(3, ["Ann", "Bob"])
    began = checkpoint()
    code = code_in(receive("Ann"))
    _ = receive("Bob")
    look = send("Ann", "look")
    expect look.ends_with("Your turn. Lead any card.\n")
    expect send_part("Ann", "quit") == ""

    wait_until(began, 50s)
    expect send("second", "back {code}") == "{greeting}Welcome back, Ann.\n{look}"
    last_words = write_bytes("Ann", "\n", 1s)
    expect last_words.bytes() == replaced and last_words.is_closed()

    wait_until(began, 54s)
    expect send("third", "back {code}") == "{greeting}Wait a few seconds, and try again.\n"
    expect send("second", "look") == look
    wait_until(began, 56s)
    expect send("third", "back {code}") == "Welcome back, Ann.\n{look}"
    expect receive("second") == replaced

    wait_until(began, 89.8s)
    expect receive("Bob") == ""
    wait_until(began, 90s)
    expect receive("third").starts_with("Ann is out of time")
  })
}

test "a replaced connection that had stopped reading runs nothing more, and its end does nothing"
    with scenarios {
  with_server(() => {
    start_game(3, ["Ann", "Bob"])
    code = code_in(receive("Ann"))
    _ = write_bytes("Ann", "rules\n".repeat(200) + "quit\n", 0s)
    wait(1s)
    card = offered(send("second", "back {code}"))[0]
    expect send("second", card).starts_with("Ann plays {card}.")
    _ = receive("Bob")
    if each(false, true) {
      backlog = read_until("Ann", replaced)
      expect backlog.ends_with(replaced) and not backlog.contains("Ann plays")
    }

    wait(80s)
    expect receive("Bob") == "" and receive("second") == ""
    expect send("second", "look").ends_with("Waiting for Bob...\n")
  })
}

test "when a card races with three returns by one code, one connection has the seat"
    with scenarios {
  with_server(() => {
    start_game(3, ["Ann", "Bob"])
    opening = receive("Ann")
    _ = receive("Bob")
    card = offered(opening)[0]
    (first, others) = simulate(
      only: [],
      () => tasks.all(
        () => send("Ann", "{card}\ndance\n{"x".repeat(300)}"),
        () => tasks.map_index(3, i => send("client-{i}", "back {code_in(opening)}")),
      ),
    )

    expect first.ends_with(replaced)
    expect others.count(reply => reply == "{greeting}Wait a few seconds, and try again.\n") == 2
    winner = others.find_where(reply => reply.contains("Welcome back")) else panic("nobody won")
    expect others[winner] == "{greeting}Welcome back, Ann.\n{send("client-{winner}", "look")}"
    was_played = receive("Bob").contains("Ann plays {card}.")
    expect first.contains("Ann plays {card}.") == was_played
    expect others[winner].contains("Ann played {card}.") == was_played
  })
}
