// Runs the real main on a simulated network and clock, so a wait takes no time and a race can be
// repeated. Such a test is a scene, and scenes/ has a file of them for each subject.
import server/scenarios
import ./cards

pub fn with_server(options: [Str] = [], scenario: fn()) {
  scenarios.run(main, settings: ["--listen", "127.0.0.1:8090"] + options, scenario)
}

// Every round has the same deal. The first seat's only gale is S3, the second's is W3, and the
// third has ENE3 and E3.
pub fn with_known_deal(scenario: fn()) {
  var deck = copy cards.deck
  for (at, label) in [(0, "S3"), (9, "W3"), (18, "ENE3"), (19, "E3")] {
    deck.swap(at, deck.find(cards.one(label)) else panic("the deck is whole"))
  }

  scenarios.run(
    () => {
      with Random = lobby.stacked(List.filled(4, deck)) { main() }
    },
    settings: ["--listen", "127.0.0.1:8090"],
    scenario,
  )
}
