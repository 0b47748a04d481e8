import net
import ./client { call }

// Abandons one game more than may stand still, and leaves the others standing.
pub fn check_limit(port: net.Port, limit: Size) {
  codes = List.filled_by(limit + 1, number => {
    var player = call(port, "solo{number}\nstart\n")
    code = player.read_code()
    player.hang_up()
    code
  })

  if reply_to_code(port, codes[limit]) != "No seat is held for that code." {
    panic("too many games stand still")
  }

  for at in [0, limit - 1] {
    if reply_to_code(port, codes[at]) != "Welcome back, solo{at}." { panic("a seat wasn't held") }
  }
}

fn reply_to_code(port: net.Port, code: Str) -> Text {
  var caller = call(port, "back {code}\n")
  _ = caller.read_until("What is your name")
  reply = caller.read_line()
  caller.hang_up()
  reply
}
