// Who is told a code, how long it lasts, and how it's kept out of names and talk.
import tasks
import server/scenarios { close, write_bytes }
import ../main { with_server }
import ../transcript { code_in, code_line, offered }
import ./helpers/client { read_until, receive, send }
import ./helpers/expected { greeting, keep_code, no_seat, type_back }
import ./helpers/steps { arrive, gather, play_to_end, start_game }

test "as each game starts, each person is told a new code, and nobody else is" with scenarios {
  with_server(() => {
    start_game(3, ["Ann", "Bob"])
    transcripts = tasks.map(["Ann", "Bob"], name => play_to_end(name))
    var codes = transcripts.map(transcript => code_in(transcript))
    for seat, code in codes {
      expect transcripts[seat].contains(
        "You each have 90 seconds for a turn.\n{code_line}{code}\n\n== Round 1 of 3 ==\n"
      )
      expect not transcripts[1 - seat].contains(code)
    }

    codes.push(code_in(send("Ann", "start")))
    codes.push(code_in(receive("Bob")))
    expect Set.of(codes).size == 4
    for code in codes[..2] { expect send("caller", "back {code}").ends_with(no_seat) }
  })
}

test "back takes a code only in place of a name, and by itself is a name" with scenarios {
  with_server(() => {
    start_game(3, ["Ann", "Bob"])
    code = code_in(receive("Ann"))
    _ = receive("Bob")
    for name in ["Ann", "Bob"] {
      for line in ["back {code}", "back nonsense"] {
        expect send(name, line) == "Type that in place of your name, when you connect.\n"
      }
    }

    expect send("Ann", "help").contains("\n  back CODE ")
    expect send("caller", "back {code[..11]}") == greeting + no_seat
    for wrong in ["{code}2", "Ann", "é"] { expect send("caller", "back {wrong}") == no_seat }
    expect send("caller", "back").starts_with("Welcome to the cloud, back.")
  })
}

test "a code outlasts a refused start, but not leave or quit" with scenarios {
  with_server(() => {
    start_game(3, ["Ann", "Bob"])
    code = code_in(receive("Ann"))
    expect send("Bob", "start").ends_with("The game has already started.\n")
    expect send("second", "back {code}\n{each("leave", "quit")}").contains("Welcome back, Ann.")
    close("second")
    expect receive("Bob").starts_with("Ann leaves. A computer takes over as Ann's regent.\n")
    expect send("third", "back {code}") == greeting + no_seat
  })
}

test "a code in place of a name gets a hint, and doesn't count as a return" with scenarios {
  with_server(() => {
    start_game(3, ["Ann", "Bob"])
    code = code_in(receive("Ann"))
    close("Ann")
    _ = read_until("Bob", "Your turn.")
    expect send("Ann", code.lower_ascii()) == greeting + type_back
    expect receive("Bob") == ""
    expect send("Ann", "back {code}").starts_with("Welcome back, Ann.\n")
  })
}

test "a code isn't a name while it works, even if its owner is connected" with scenarios {
  with_server(() => {
    start_game(3, ["Ann", "Bob"])
    code = code_in(receive("Ann"))
    expect send("caller", " {code} \r") == greeting + type_back
    expect send("Ann", "leave") == "You leave the table.\n"
    expect send("caller", code).starts_with("Welcome to the cloud, {code}.")
  })
}

test "a code in a line that's too long for a name gets the usual advice, and part of one is a name"
    with scenarios {
  with_server(() => {
    code = code_in(send("Ann", "Ann\nstart"))
    expect send("caller", "hello{code}")
      == "{greeting}A name is 1 to 16 letters or digits, with no spaces. Try another.\n"
    expect send("caller", code[..11]).starts_with("Welcome to the cloud, {code[..11]}.\n")
  })
}

test "nobody is sent a code that its owner says, while it works" with scenarios {
  with_server(() => {
    gather()
    _ = send("Ann", "start")
    code = code_in(receive("Bob"))
    for text in [code, "back {code.lower_ascii()}", "is it{code}?"] {
      expect send("Bob", "say {text}") == keep_code
    }

    expect receive("Ann") == ""
    _ = send("Bob", "leave\nopen")
    expect send("Bob", "say {code}") == "Bob says: {code}\n"
  })
}

test "a code can't be part of a name, or be said under any name, until its game is over"
    with scenarios {
  with_server(() => {
    gather()
    code = code_in(send("Ann", "start"))
    close("Ann")
    slips: List<Text> = ["back{code}", "{code.lower_ascii()}x"]
    _ = receive("Ann")
    for slip in slips { expect send("Ann", slip) == type_back }
    _ = send("Ann", "Ann2\njoin Dan")
    _ = receive("Dan")
    expect send("Ann", "say try {code}") == keep_code
    expect receive("Dan") == ""
    card = offered(read_until("Bob", "Your turn."))[0]
    expect send("Bob", "say try {code}") == keep_code

    _ = write_bytes("Bob", "{card}\n", 0s)
    _ = play_to_end("Bob")
    expect send("Ann", "say try {code}") == "Ann2 says: try {code}\n"
    for slip in slips { arrive([slip]) }
  })
}
