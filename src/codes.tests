pub fn code_of(issued: Codes, name: Str) -> Text? { issued.by_name.get(name) }

// Whether these people have a code each, and there are no others.
pub fn are_held_by(issued: Codes, names: [Text]) -> Bool {
  issued.owners.size() == names.size
    and issued.by_name.size() == names.size
    and names.all(
      name => code_of(issued, name) is some(code) and issued.owners.at(code).name == name
    )
}

test "each place in a code has each capital and digit about equally often, but for 0, O, 1 and I" {
  drawn = List.filled_by(6400, _ => random_code())
  expect drawn.all(code => code.size == 12) and Set.of(drawn).size == drawn.size
  for place in 0..12 {
    var counts = Map<u8, Int>()
    for code in drawn { counts.increment(code[place]) }
    expect counts.size == 32
    for symbol, count in counts {
      expect symbol is 'A'..='Z' | '0'..='9' and not "0O1I".has(symbol)
      expect 100 < count < 300
    }
  }
}
