// The secret codes by which people get back to their seats. A code leaves this module only once, as
// it's issued, and no table keeps one.
import shared_state { Table, Visitor }
import ./refusals { Refused }

// There are 32 of these, so a random byte picks each equally often.
const alphabet = "23456789ABCDEFGHJKLMNPQRSTUVWXYZ"
const code_size = 12  // That's 60 bits, so guesses need no limit.

// This keeps anyone from flooding a table with their going and coming back.
const time_between_returns = 5s

pub data Pass { name: Text, code: Text }

type Owner { name: Text, last_return: MonotonicTime? = none }

pub type Codes { owners: Table<Text, Owner> = Table(), by_name: Table<Text, Text> = Table() }

pub fn Codes.new() -> Codes { Codes {} }

pub fn Codes.visit(edit self, edit visitor: Visitor) {
  @owners.visit(edit visitor)
  @by_name.visit(edit visitor)
}

pub fn Codes.issue(edit self, name: Str) -> Pass {
  claim result.name == name

  var code = random_code()
  while @owners.has(code) { code = random_code() }
  @owners.put(code, Owner { name })
  @by_name.put(name, code)
  Pass { name, code }
}

// Whether anyone's code is part of `text`, in any case.
pub fn Codes.is_any_in(self, text: Str) -> Bool {
  claim every code: Text {
    if @owners.has(code) and code.size == 12 and text.upper_ascii().contains(code) { result }
  }

  capitals = text.upper_ascii()
  prove every code: Text {
    if capitals.find_bytes(code) is some(at) { capitals.slice(at, at + code.size) == code }
  } by {
    found_part_is_a_slice(capitals, code)
  }

  for at in 0..capitals.size {
    if capitals.slice(at, at + code_size) is some(part) and @owners.has(part) { return true }
  }

  false
}

proof fn found_part_is_a_slice(text: Str, part: Str) {
  claim if text.find_bytes(part) is some(at) { text.slice(at, at + part.size) == part }

  if text.find_bytes(part) is some(at) { prove text.bytes[at..at + part.size] == part.bytes }
}

// Notes a return by this code, and says whose it is.
pub fn Codes.redeem(edit self, code: Str, now: MonotonicTime) -> Text fails Refused {
  edit owner = @owners.get_to_edit(code) else fail Refused { why: "No seat is held for that code." }
  if owner.last_return is some(latest) and now < latest + time_between_returns {
    fail Refused { why: "Wait a few seconds, and try again." }
  }

  owner.last_return = now
  owner.name
}

// Does nothing if they have no code.
pub fn Codes.revoke(edit self, name: Str) {
  @owners.remove(@by_name.get(name) else return)
  @by_name.remove(name)
}

// Each code comes straight from the system's randomness, so nothing else gives it away.
fn random_code() -> Text uses Random.bytes {
  Random.bytes(code_size).map(byte => alphabet[byte % alphabet.size]).utf8_lossy()
}
