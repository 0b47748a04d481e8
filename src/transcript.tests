// Picks out cards and codes from the text that a guest was sent.
import ./cards { Card }

pub const code_line = "If you're cut off, reconnect and type: back "

pub fn code_in(text: Str) -> Text {
  Text((text.cut_text(code_line).1 else panic("no code was sent")).cut('\n').0)
}

// The cards that the latest prompt offers.
pub fn offered(text: Str) -> List<Text> {
  prompt = text.split_text("Your hand:").last() else panic("a split has a part")
  prompt.lines()
    .filter_map(line => if line.words().list() is [card, "wind", ..] { Text(card) } else { none })
}

pub fn cards_in(text: Str) -> List<Card> {
  text.replace(".", " ").words().filter_map(word => cards.parse(word))
}

// The latest card that this guest is said to have played.
pub fn last_card(text: Str, name: Str) -> Text {
  line = text.lines().last_where(line => line.starts_with("{name} plays ")) else panic("no card")
  cards_in(line)[0].label()
}

pub fn ending(transcript: Str) -> Text {
  Text(transcript.split_text("hauled up").last() else panic("a split has a part"))
}
