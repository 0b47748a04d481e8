# Fishing for Weathervanes

A trick-taking game for three to five monarchs, who dangle hooks from a cloud to lift weathervanes
off the town below. This is its server. It deals, enforces the rules, fills empty seats with computer
opponents and keeps the score. Players need only a line-by-line client, such as `nc`.

    stet build
    tmp/main --listen 127.0.0.1:9000

Then run `nc 127.0.0.1 9000`, give a name, and type `start` to play three computers. To play with
friends, type `open 3`, `open 4` or `open 5`, have them type `join` and your name, and then type
`start`. `help` lists the other commands. The server's `--pause 200ms` makes the computers quicker.

Each turn shows what your legal cards would do, and you answer with one, such as `W2`:

    Your hand: SSW1 NNW1  |  E2 W2  |  N3 SE3 SW3 WSW3
    Your chain: bare
      E2    wind to ESE  King Boreas wins
      W2    wind to SSW  Queen Zephyra wins
    Your turn. Follow with a breeze.

## The game
- **Cards.** Each of the 48 has one of 16 compass points and one of three gusts, as in `NNE2`. The
  gusts are the suits: 1 is a puff, 2 a breeze and 3 a gale. You're dealt nine, and must follow suit
  if you can.
- **Wind.** Each card swings the wind toward its own point, by as many points as its gust, even if
  that overshoots. If it's dead on or dead opposite, the wind swings clockwise.
- **Tricks.** The card closest to the final wind wins, whatever its suit, and a tie goes to the
  earlier card. The winner hooks a vane that points with that wind, and leads the next trick.
- **Chains.** Your new vane hangs below your others. But if it's within one point of any of them, it
  tangles with the highest of those, and both drop with every vane between. So some tricks are better
  lost, or handed to a rival.
- **Scores.** After nine tricks the chains are hauled up. The top vane scores 1, the next 2, and so
  on. There's a round for each player. The highest total wins, and a tie shares the win.

## What's proved
These hold for every call that returns. That the code never panics is only tested.
- A trick goes to the card closest around the compass to the final wind, and a tie to the earlier card.
- A play is accepted exactly when it's that seat's turn, the card is in its hand, and it follows suit
  or can't. The card then leaves that hand, and no other hand changes. A refused play changes nothing
  in the game.
- Nobody runs out of cards early or has any left over, and a computer's card is always legal.
- Given the same face-up play and the same hand of its own, a computer picks the same card, whatever
  the others hold. What a play turns face up depends on no hand.
- Every card swings the wind by exactly its gust, and toward its point when that's at least so far
  away. Its direction in the other cases is only tested.
- Only the winner's chain changes in a trick. It grows or tangles just as described above, and a
  seat's score is what its chains were worth.

## What's only tested
- The shuffle and the deal, who leads each round, and who is named the winner. Random whole games are
  also compared with a separate plain model of the wind, the tricks and the scores.
- Everything between the game and the sockets: names, tables, matching a person to their seat, the
  wording, and that nobody is sent another's hand.
- That nobody can hold up a game by leaving, going silent or not reading, and races for a name, a seat
  or the last moment of a turn.
- That a computer beats random play, and that the built server runs 100 games at once.

Games are kept only in memory, and the connection isn't encrypted.
