// What players read during a game. It's written from a Board or a View, and never from a Game, so
// it can't show a hand to the wrong seat. `names` has each seat's name.
import ./board { Board, View, hand_size }
import ./cards { Card, Gust }
import ./chain { Chain }
import ./compass { Point, distance }
import ./trick

const rules_text: Str = embed "rules.txt"

const rose = """
            NNW   N   NNE
        NW                 NE
     WNW                     ENE
     W            +            E
     WSW                     ESE
        SW                 SE
            SSW   S   SSE
  """

pub fn rules() -> Text { "{rules_text}\n{rose}" }

pub fn talk(speaker: Str, text: Str) -> Text { "{speaker} says: {text}" }

// Draws the compass, with the wind in brackets.
fn rose_with(wind: Point) -> Text {
  marked = rose.lines().map(line => "{line} ".replace(" {wind.label()} ", "[{wind.label()}]"))
  marked.map(line => line.trim_end()).join("\n")
}

// The wind and the trick so far.
pub fn scene(position: Board, names: [Text]) -> Text {
  var text = "{rose_with(position.wind)}\n{trick_heading(position, names)}"
  for at, card in position.trick {
    text.add("\n  {names[position.seat_at(at)]} played {card.label()}.")
  }

  text
}

pub fn hand(held: [Card]) -> Text {
  if held.is_empty() { return "Your hand is empty." }
  suits = Gust.all.map(gust => held.filter(card => card.gust == gust).map(card => card.label()))
  "Your hand: {suits.filter(suit => not suit.is_empty()).map(suit => suit.join(" ")).join("  |  ")}"
}

pub fn chain(hanging: Chain) -> Text {
  if hanging.vanes.is_empty() { "bare" } else { hanging.vanes.map(vane => vane.label()).join("-") }
}

pub fn trick_heading(position: Board, names: [Text]) -> Text {
  number = hand_size - position.tricks_left + 1
  "-- Trick {number} of {hand_size}. The wind is {position.wind.label()}. {names[position.leader]} leads."
}

// Tells of a card that was played to `before`, and of the vane if it ended the trick.
pub fn play(before: Board, card: Card, after: Board, names: [Text]) -> Text {
  played = "{names[before.turn()]} plays {card.label()}. The wind swings to {after.wind.label()}."
  if not before.is_last_card() { return played }

  winner = after.leader
  winning_card = (before.trick + [card])[(winner - before.leader).floor_mod(names.size)]
  lifted = "{names[winner]} hooks the {after.wind.label()} vane with {winning_card.label()}"
  (was, now) = (before.chains[winner], after.chains[winner])
  snag = was.snag(after.wind) else return "{played}\n{lifted}. Chain: {chain(now)}."
  fall = "{was.vanes.size + 1 - now.vanes.size} vanes crash into the town"
  "{played}\n{lifted}, but it TANGLES with {was.vanes[snag].label()}! {fall}. Chain: {chain(now)}."
}

// Asks for a card, and says what each legal one would do.
pub fn prompt(view: View, names: [Text]) -> Text {
  task = match view.board.trick.first() {
    none => "Lead any card"
    some(led) if view.hand.any(card => card.gust == led.gust) => "Follow with a {led.gust.name}"
    some(led) => "You have no {led.gust.plural}, so play any card"
  }

  var lines: List<Text> = ["{hand(view.hand)}", "Your chain: {chain(view.board.chains[view.seat])}"]
  for card in trick.playable(view.hand, view.board.trick) {
    wind = card.swing(view.board.wind)
    lines.push(
      "  {card.label().pad_end(5)} wind to {wind.label().pad_end(4)} {outlook(view, card, names)}"
    )
  }

  lines.push("Your turn. {task}.")
  lines.join("\n")
}

fn outlook(view: View, card: Card, names: [Text]) -> Text {
  wind = card.swing(view.board.wind)
  if view.board.trick.is_empty() {
    gap = distance(card.point, wind)
    return if gap == 0 { "dead on" } else { "{gap.with_noun("point", "points")} off the wind" }
  }

  ahead = view.board.ahead_after(card)
  is_final = view.board.is_last_card()
  standing = if ahead == view.seat {
    if is_final { "you win" } else { "you're closest" }
  } else {
    "{names[ahead]} {if is_final { "wins" } else { "is closest" }}"
  }

  if view.board.chains[ahead].snag(wind) is none { return standing }
  if is_final { "{standing}, in a tangle" } else { "{standing}, and risking a tangle" }
}

// A line for each seat, with its chain and its score once that's hauled up.
pub fn standings(position: Board, scores: [Int], names: [Text]) -> Text {
  width = names.map(name => name.size).max() else panic("a table has seats")
  lines = List.filled_by(names.size, seat => {
    hanging = position.chains[seat]
    total = "{scores[seat]}".pad_start(3)
    "  {names[seat].pad_end(width)} {total}   chain: {chain(hanging)}, worth {hanging.score()}"
  })

  lines.join("\n")
}

pub fn victory(winners: [Size], names: [Text]) -> Text {
  verb = if winners.size == 1 { "wins" } else { "share the win" }
  "== Game over. {winners.map(seat => names[seat]).join(" and ")} {verb}! =="
}
