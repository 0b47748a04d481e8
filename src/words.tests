import ./cards

const names: List<Text> = ["Ann", "Bob", "Cat"]

fn told(before: Str, label: Str) -> Text {
  play(board.played(before), cards.one(label), board.played("{before} {label}"), names)
}

fn asked(played: Str, held: Str, seated: [Text] = names) -> List<Text> {
  position = board.played(played)
  view = View { seat: position.turn(), hand: cards.of(held), board: position }
  prompt(view, seated).lines().map(line => Text(line))
}

test "a play names the card, the wind, and whoever wins the trick" {
  expect told("", "E2") == "Bob plays E2. The wind swings to NE."
  expect told("E2 S2", "N2")
    == "Ann plays N2. The wind swings to NE.\nBob hooks the NE vane with E2. Chain: NE."
}

test "a tangle says what fell" {
  expect told("E2 S2 N2  NE1 SW1", "N1").lines()[1]
    == "Bob hooks the ENE vane with NE1, but it TANGLES with NE! 2 vanes crash into the town. Chain: bare."
}

test "a prompt lists only the legal cards, with what each would do" {
  expect asked("E2 S2 N2  NE1 SW1", "N1 ESE1 W3") == [
    "Your hand: N1 ESE1  |  W3",
    "Your chain: bare",
    "  N1    wind to ENE  Bob wins, in a tangle",
    "  ESE1  wind to ESE  you win",
    "Your turn. Follow with a puff.",
  ]
  expect asked("E2", "NE1 ENE1")[2..] == [
    "  NE1   wind to ENE  Bob is closest",
    "  ENE1  wind to ENE  you're closest",
    "Your turn. You have no breezes, so play any card.",
  ]
  expect asked("", "NE2 S3")[2..] == [
    "  NE2   wind to NE   dead on",
    "  S3    wind to ENE  5 points off the wind",
    "Your turn. Lead any card.",
  ]
}

test "a prompt counts a single point, and warns of a tangle before the trick's last card" {
  // Ann has hooked the NE vane, and leads in that wind.
  seated: List<Text> = ["Cat", "Ann", "Bob"]
  expect asked("E2 S2 N2", "NE1", seated)[1..3]
    == ["Your chain: NE", "  NE1   wind to ENE  1 point off the wind"]
  expect asked("E2 S2 N2  NE1", "N1 E1", seated)[2..4] == [
    "  N1    wind to NE   Ann is closest, and risking a tangle",
    "  E1    wind to E    you're closest",
  ]
}

test "the standings line up each seat's total with its chain" {
  expect standings(board.played("E2 S2 N2"), [12, 4, 0], ["Ann", "Robert", "Cat"]).lines() == [
    "  Ann     12   chain: bare, worth 0",
    "  Robert   4   chain: NE, worth 1",
    "  Cat      0   chain: bare, worth 0",
  ]
}

expect victory([0, 2], names) == "== Game over. Ann and Cat share the win! =="

test "the rose marks the wind, and nothing else" (wind: Point) {
  expect rose_with(wind).count("[") == 1 and rose_with(wind).contains("[{wind.label()}]")
}

expect rose_with(:ene).lines()[2] == "   WNW                    [ENE]"
