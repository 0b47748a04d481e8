# Fishing for Weathervanes

This is a server for a trick-taking game, in which three to five monarchs dangle hooks from a cloud to
lift weathervanes off the town below. It deals, enforces the rules, fills empty seats with computer
opponents and keeps the score. Players need only a line-by-line client, such as `nc`.

## Your first game
Build the server, and start it:

    stet build
    tmp/main --listen 127.0.0.1:9000

In another terminal, connect to it. Then type a name, and `start` to play against three computers:

    nc 127.0.0.1 9000
    Ann
    start

You lead the first trick. Each turn lists the cards that you may play, and what each would do. Every
deal is shuffled, so your cards will differ from these:

    -- Trick 1 of 9. The wind is N. Ann leads.
    Your hand: N1 ENE1  |  SSW2 SW2 WNW2 NNW2  |  ESE3 S3 SSW3
    Your chain: bare
      N1    wind to NNE  1 point off the wind
      ENE1  wind to NNE  2 points off the wind
      SSW2  wind to NW   5 points off the wind
      SW2   wind to NW   4 points off the wind
      WNW2  wind to NW   1 point off the wind
      NNW2  wind to NW   1 point off the wind
      ESE3  wind to ENE  2 points off the wind
      S3    wind to ENE  5 points off the wind
      SSW3  wind to WNW  4 points off the wind
    Your turn. Lead any card.

Type one of the cards in your own list. Ann typed `N1`, and the computers followed:

    Ann plays N1. The wind swings to NNE.
    King Boreas plays NNE1. The wind swings to NE.
    Queen Zephyra plays E1. The wind swings to ENE.
    Sultan Simoom plays WNW1. The wind swings to NE.
    King Boreas hooks the NE vane with NNE1. Chain: NE.

Type `look` to see the compass, the trick and the scores. `rules` explains the game, `help` lists the
commands, and `quit` hangs up.

## The rules
- **Cards.** Each of the 48 has one of 16 compass points and one of three gusts, as in `NNE2`. The
  gusts are the suits: 1 is a puff, 2 a breeze and 3 a gale. You're dealt nine, and must follow suit
  if you can.
- **Wind.** Each card swings the wind toward its own point, by as many points as its gust, even if
  that overshoots. If it's dead on or dead opposite, the wind swings clockwise.
- **Tricks.** The card closest to the final wind wins, whatever its suit, and a tie goes to the
  earlier card. The winner hooks a vane that points with that wind, and leads the next trick.
- **Chains.** Your new vane hangs below your others. But if it's within one point of any of them, it
  tangles with the highest of those, and both drop with every vane between. So some tricks are better
  lost, or handed to a rival.
- **Scores.** After nine tricks the chains are hauled up. The top vane scores 1, the next 2, and so
  on. There's a round for each player. The highest total wins, and a tie shares the win.

## Playing with friends
Type `open 3`, `open 4` or `open 5` to host a table with that many seats. Your friends type `join` and
your name, which they can find with `tables`. When they're seated, type `start`, and computers take the
seats that are left.

### Time for a turn
If another person is connected at your table, you have 90 seconds for a turn. If you miss it, a computer
picks your card, and you have 15 seconds a turn until you play one yourself.

For 3 seconds after a miss, any card that you send is refused, so that one meant for that turn isn't
played to the next trick. Those seconds carry into the next round, and end with the game.

### Talking
At a table, during a game or between games, type `say` and a line of plain text in any language. If Ann
types `say Wait for Cat!`, she and everyone connected at her table get `Ann says: Wait for Cat!` Someone
who is away, or who sits down later, isn't told what they missed. Talking doesn't stop the clock.

You have an allowance of 10 lines, and regain one every 2 seconds. Neither leaving a table nor coming back
to a game refills it. Your table has 50 lines, and regains one every 0.4 seconds. A line uses one of each,
and if either has none, you alone are told `Too much talk. Wait a moment, and say it again.` A refused
line uses nothing.

You never wait for a listener. If you fall 16 KB behind with what's said, you're told so, and you miss
talk until you catch up. You're still sent all of your game.

## If you're cut off
As a game starts, you're privately given a code. If your connection drops, you're away: a computer plays
your cards, and your name stays yours. Connect again, and type `back` and the code in place of your name.
That works even if the server hasn't noticed the drop, and at most once in 5 seconds. The code lasts until
the game ends, or until you type `leave` or `quit`, which give up your seat for good.

Whoever reads your code can take your seat, so the server refuses any name or talk that has a working code
in it. That goes by the code's 12 characters in a row, in any case, so a code that's broken up isn't caught.

If your link dies without a word during a game, that counts as a drop too. You're cut off once text has
been waiting for you and your machine has taken none of it for 60 seconds.

If nobody at the table is connected, the game stands still. After 10 unbroken minutes of that, the table
closes and its names are free. It closes at once if the server has no room for another such game.

## Running a server
The server needs `--listen` and an address. A computer waits 800 ms before it plays, and an option such as
`--pause 200ms` changes that. The exit code is 2 for a bad option, and 1 for any other failure to start.

Games are kept only in memory, so a shutdown ends them all, and no code outlives it. Connections aren't
encrypted, so anyone who can read a player's traffic can read their code.

To limit the server's memory, set a variable as in `STET_MEMORY=256M`. Otherwise the limit is the
container's or the machine's memory. The server takes on only as much as fits:

| Limit | Connections | Games that stand still |
|-|-|-|
| under 64 MB | It says so, and exits with code 1 | |
| 64 MB | 85 | 2,500 |
| 96 MB | 128 | 3,750 |
| 128 MB | 170 | 5,000 |
| 256 MB | 341 | 10,000 |
| 1 GB | 1,365 | 10,000 |

That's a connection for each 768 KB, if the limit on open files allows, and a few more for addresses
that have none. Further callers get `The cloud is full. Try again later.` A container's own limit also
counts the system's memory for sockets, so set `STET_MEMORY` to at most two thirds of it.

## What's proved
`stet prove` shows that these hold for every call that returns. A card's time here is when the server
gets to it, and not when you sent it.

**The rules**
- A trick goes to the card closest around the compass to the final wind, and a tie to the earlier card.
- A play is accepted exactly when it's that player's turn, the card is in their hand, and it follows
  suit or can't, unless they missed a turn less than 3 seconds ago. The card then leaves that hand, and
  no other hand changes. A refused play changes nothing at the table.
- Every card swings the wind by exactly its gust: toward its point, past it if it overshoots, and
  clockwise if it's dead on or dead opposite.
- Only the winner's chain changes in a trick. It grows or tangles just as described above, and a
  seat's score is what its chains were worth.
- Each round is dealt from a new shuffle of all 48 cards, and no card is in two places. Nobody runs out
  of cards early or has any left over.
- The first seat leads the first round, the second seat the second, and so on. The game ends after a
  round for each seat. The winners are exactly the seats with the highest score.
- The code that lays out the standings and names the winners is given each seat's own score and name.

**Seats**
- Before a game, a newcomer takes the next seat, and when someone leaves the others keep their order.
  The person in the first seat can start the game, and nobody else can.
- A computer takes the seat of someone who leaves a game, and the game is otherwise as it was. Nobody
  can join a game that's under way, or start another over it.

**Hidden hands**
- The card that the table plays for a computer, or for someone who's out of time, is legal. It's the
  same whatever the others hold, given the same face-up play and the same hand of its own.
- What a table writes for you doesn't depend on anyone else's hand or code. If you're given the same
  hands and code, the same people come and go and the same cards are played at the same times, then every
  message, refusal and `look` is the same, byte for byte (src/privacy.stet). This doesn't cover how long
  a reply takes, or what people choose to say.
- A `look` or a card under your name acts only for your seat.

**Time**
- If one connected person is waiting for another, the turn falls due after 90 seconds, or 15 after a
  miss. Only a card, a new game or a return restarts that clock, and the server plays no card before
  it's due.
- A miss is noted with the card that was played and the clock's time. That person's next accepted card
  clears it, and nobody else's card does.

**Going and coming back**
- Being marked as away, or as back, changes no hand, chain, score or miss, and nobody else's seat.
- A card falls due for someone who's away after a computer's pause, and neither counts as a miss nor
  clears one. None falls due while nobody is connected. Between games, nobody at a table is away.
- A return restarts the clock, unless a connected person was already waiting for someone else to play.
- While you're connected, nobody's going or coming back shortens your turn. If the others all drop, your
  turn has no limit, and when one returns you get your full time.
- A name is refused if it's found to be in use, or contains a 12-character code that's on record. A code
  gets its caller only the seat and `look` of the person who is found to own it.
- A connection that's found to have been replaced can run no command, and its end changes no table.

**Messages and talk**
- A table's message is passed on only under the name that it's addressed to. Each is passed on unchanged,
  apart from news of who comes and goes between games.
- Carrying out a command never waits, for a listener or anything else.
- `say` plays no card, and changes no hand, score, miss or turn's clock.
- A line is said only if it passed the check of your own and your table's allowances. One that's refused
  uses nothing, and nobody else is told of it.
- What you say is put under your own name, and is passed to you and to each person found connected at
  your table, and to nobody else.
- Nothing is said that has a control character, or a 12-character code that's on record, unbroken and in
  any case.
- Someone else's line is queued for you if, by the server's count, it leaves you less than 16 KB behind,
  unless your connection is ending. It never takes your queue past that size or disturbs what's in it.

## What's only tested
`stet test --scripts` checks these on sample inputs, and nothing proves them.

**Games**
- The server doesn't panic, and it gets to a card soon after it's sent.
- The shuffle puts each card in each place about equally often, and a computer beats random play.
- The text is worded and laid out correctly. A referee reads whole games as each player was sent them,
  and checks the order of play, following suit, the wind, the tricks, the chains, the scores and the
  winner against a separate plain model. It also checks that the computers chose from their own hands,
  and that no hand is dealt again.
- Through the whole lobby, including replies such as that to `tables`, a player and an onlooker are sent
  the same bytes when the cards that the player hasn't seen are moved around.
- The server does play a card once it's due, and gives the next turn its full time. A new game clears a
  miss.
- A game keeps moving when someone leaves, goes silent or stops reading. Races for a name, a seat or the
  last moment of a turn break no rule.

**Connections**
- Commands and names are read correctly, and the right names, tables, codes and connections are found.
- Your connection goes by your name, and is sent your messages and nobody else's.
- The limits on lines, silence, news and unsent text are kept, and no part of an overlong line is run.
- Nothing half typed holds up a shutdown, and no half-typed command holds up your messages.
- Someone who repeats commands can't get you cut off while your machine keeps taking text, flood you with
  anything but talk, or leave work piling up in the lobby.

**Going and coming back**
- A dropped connection marks you as away, and your table is kept for you. Random drops and returns are
  checked against a plain model of the clock and the messages.
- A player whose machine takes no text is away after 60 to 65 seconds, and no sooner.
- Each player's code is random, has 12 characters, and is on record until it expires. Returns are at least
  5 seconds apart, and a replaced connection is sent nothing after its goodbye.

**Talk**
- Plain text is accepted, and the right listeners are found.
- The allowances have the sizes and rates given above, and nothing else refills them.
- The server counts correctly how far behind you are. If you keep up, you hear all of a flood, and if you
  don't, you get one notice for each gap.

**The built server**
- It runs 100 games at once, and gives the exit codes above.
- It keeps to its limits on connections and on games that stand still, and a shutdown doesn't wait for
  10,000 such games.
- Games go on in 64 to 256 MB while strangers use up all the room for games and connections.

NOTES.md has the finer rules and the known limits, and AGENTS.md has a map of the code.
