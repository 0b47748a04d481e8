# Fishing for Weathervanes

A trick-taking game for three to five monarchs, who dangle hooks from a cloud to lift weathervanes
off the town below. This is its server. It deals, enforces the rules, fills empty seats with computer
opponents and keeps the score. Players need only a line-by-line client, such as `nc`.

    stet build
    tmp/main --listen 127.0.0.1:9000

Then run `nc 127.0.0.1 9000`, give a name, and type `start` to play three computers. To play with
friends, type `open 3`, `open 4` or `open 5`, have them type `join` and your name, and then type
`start`. `help` lists the other commands. The server's `--pause 200ms` makes the computers quicker.

Each turn shows what your legal cards would do, and you answer with one, such as `W2`:

    Your hand: SSW1 NNW1  |  E2 W2  |  N3 SE3 SW3 WSW3
    Your chain: bare
      E2    wind to ESE  King Boreas wins
      W2    wind to SSW  Queen Zephyra wins
    Your turn. Follow with a breeze.

If other people are waiting and your time runs out, a computer picks your card. For the next 3 seconds
any card that you send is refused, so that one meant for that turn isn't played to the next trick. The
3 seconds carry into the next round, and end with the game.

## Talking
At a table, during a game or between games, type `say` and a line of plain text in any language:

    say Wait for Cat!
    Ann says: Wait for Cat!

Everyone who is connected at your table gets that line, and so do you. Someone who is away, or who sits
down later, isn't told what they missed. Talking doesn't stop the clock. A line with anyone's working code
in it is refused, and so is such a name, since whoever read it could take that seat. That goes by the
code's 12 characters in a row, in any case, so a code that's broken up isn't caught.

You have an allowance of 10 lines, and regain one every 2 seconds. Neither `leave` nor coming back by your
code refills it. Your table has 50, and regains one every 0.4 seconds. A line uses one of each, and if
either has none, you alone are told `Too much talk. Wait a moment, and say it again.` A refused line uses
nothing. You never wait for a listener.

So long as your machine keeps taking text, nobody can get you cut off by talking. If you fall 16 KB behind
with what's said, you're told so, and miss talk until you catch up. You're still sent all of your game.

## If you're cut off
As a game starts, you're privately given a code. If your connection drops, connect again and type
`back` and the code in place of your name. That works even if the server hasn't noticed the drop, and at
most once in 5 seconds. Meanwhile a computer plays your cards, and your name stays yours. The code lasts
until the game ends, or until you type `leave` or `quit`, which give up your seat for good.

If your link dies without a word during a game, that counts as a drop too. You're cut off once text has
been waiting for you and your machine has taken none of it for 60 seconds. Typing nothing doesn't do that.

If nobody at the table is connected, the game stands still. After 10 unbroken minutes of that, the
table closes and its names are free. At most 10,000 games stand still at once, or fewer with little
memory, and a table that would exceed that closes at once. One caller can use up all of that room, since
an address may leave any number of games standing still. A shutdown waits for none of them, and no code
outlives it.

## Memory
Set the server's limit as in `STET_MEMORY=256M`. Otherwise it's the container's or the machine's memory.
The server takes on only as much as fits, so that nobody can stop a game by using it up:

| Limit | Connections | Games that stand still |
|-|-|-|
| under 64 MB | It says so, and exits with code 1 | |
| 64 MB | 85 | 2,500 |
| 96 MB | 128 | 3,750 |
| 128 MB | 170 | 5,000 |
| 256 MB | 341 | 10,000 |
| 1 GB | 1,365 | 10,000 |

That's a connection for each 768 KB, if the limit on open files allows, and a few more for addresses
that have none. Further callers get `The cloud is full. Try again later.` A container's own limit also
counts the system's memory for sockets, so set `STET_MEMORY` to at most two thirds of it.

## The game
- **Cards.** Each of the 48 has one of 16 compass points and one of three gusts, as in `NNE2`. The
  gusts are the suits: 1 is a puff, 2 a breeze and 3 a gale. You're dealt nine, and must follow suit
  if you can.
- **Wind.** Each card swings the wind toward its own point, by as many points as its gust, even if
  that overshoots. If it's dead on or dead opposite, the wind swings clockwise.
- **Tricks.** The card closest to the final wind wins, whatever its suit, and a tie goes to the
  earlier card. The winner hooks a vane that points with that wind, and leads the next trick.
- **Chains.** Your new vane hangs below your others. But if it's within one point of any of them, it
  tangles with the highest of those, and both drop with every vane between. So some tricks are better
  lost, or handed to a rival.
- **Scores.** After nine tricks the chains are hauled up. The top vane scores 1, the next 2, and so
  on. There's a round for each player. The highest total wins, and a tie shares the win.

## What's proved
These hold for every call that returns. That the code never panics is only tested. A card is timed by
when the server gets to it, and nothing proves that this is soon after you sent it.

**The rules**
- A trick goes to the card closest around the compass to the final wind, and a tie to the earlier card.
- A play is accepted exactly when it's that player's turn, the card is in their hand, and it follows
  suit or can't, unless they missed a turn less than 3 seconds ago. The card then leaves that hand, and
  no other hand changes. A refused play changes nothing at the table.
- Every card swings the wind by exactly its gust: toward its point, past it if it overshoots, and
  clockwise if it's dead on or dead opposite.
- Only the winner's chain changes in a trick. It grows or tangles just as described above, and a
  seat's score is what its chains were worth.
- Each round is dealt from a new shuffle of all 48 cards, and no card is in two places. Nobody runs out
  of cards early or has any left over. That the shuffle is fair is only tested.
- The first seat leads the first round, the second seat the second, and so on. The game ends after a
  round for each seat. The winners are exactly the seats with the highest score.
- The standings and the line that names the winners are written from each seat's own score and name.
  Laying those out as text is only tested.

**Hidden hands**
- The card that the table plays for a computer, or for someone who's out of time, is legal. It's the
  same whatever the others hold, given the same face-up play and the same hand of its own.
- What a table tells you doesn't depend on anyone else's hand or code. If you're given the same hands
  and code, the same people come and go and the same cards are played at the same times, then every
  message, refusal and `look` is the same, byte for byte (src/privacy.stet). This says nothing of how
  long a reply takes, and a computer does think slightly longer when it has more cards to choose from.
  Nor does it cover what people choose to say.
- A `look` or a card under your name acts only for your seat, and a table's message is passed on only
  under the name that it's addressed to. The proofs stop there. That your connection goes by your name
  and gets only your messages is only tested, as are replies that come from no table, such as `tables`.

**Time**
- If one connected person is waiting for another, the turn falls due after 90 seconds, or 15 after a
  miss. Only a card, a new game or a return restarts that clock, and the server plays no card before
  it's due. That it does play one then, and gives the next turn its full time, is only tested.
- A miss is noted with the card that was played and the clock's time. That person's next accepted card
  clears it, and nobody else's card does. That a new game clears it too is only tested.
- A computer takes the seat of someone who leaves a game, and the game is otherwise as it was. Nobody
  can join a game that's under way, or start another over it.

**Going and coming back**
- Being marked as away, or as back, changes no hand, chain, score or miss, and nobody else's seat. That
  a dropped connection marks you as away, and that the table is kept for you, are only tested.
- A card falls due for someone who's away after a computer's pause, and neither counts as a miss nor
  clears one. None falls due while nobody is connected. Between games, nobody at a table is away.
- A return restarts the clock, unless a connected person was already waiting for someone else to play.
- While you're connected, nobody's going or coming back shortens your turn. If the others all drop, your
  turn has no limit, and when one returns you get your full time.
- A name is refused if it's in use or contains a working code. A code gets its caller only its owner's
  seat and `look`. Once a new connection has taken over, the old one can run no command, and its end
  changes no table. Looking up those names, codes and connections is only tested.

**Messages**
- Every message that a table writes for you is passed on unchanged, apart from news of who comes and
  goes between games, which is cut short when there's too much of it. Queuing and sending your messages
  are only tested. If 64 KB is waiting for you, the rest is dropped and you're disconnected.

**Talking**
- `say` plays no card, and changes no hand, score, miss or turn's clock. Carrying out a command never
  waits, for a listener or anything else.
- A line is said only if it was charged to you and your table, and one that's refused uses nothing.
- What you say is put under your own name, has no control character, and is passed to you and to each
  person found connected at your table, and to nobody else. Finding them is only tested, and so is that
  plain text is accepted. Nobody else is told of a line that's refused.
- Nothing is said that contains a working code, unbroken and in any case. That each player's code is on
  record and has 12 characters is only tested, for names too.
- Someone else's line is queued for you if it leaves you less than 16 KB behind, and never takes your
  queue past that size or disturbs what's in it. Measuring how far behind you are is only tested. So is
  that you get one notice for each gap, and that a flood can't get a slow reader cut off.

**Seats**
- Before a game, a newcomer takes the next seat, and when someone leaves the others keep their order.
  The person in the first seat can start the game, and nobody else can.

## What's only tested
- That the shuffle puts each card in each place about equally often.
- The wording. A referee reads whole games as each player was sent them, and checks the order of play,
  following suit, the wind, the tricks, the chains, the scores and the winner against a separate plain
  model. It also checks that the computers chose from their own hands, and that no hand is dealt again.
- That through the whole lobby, a player and an onlooker are sent the same bytes when the cards that
  the player hasn't seen are moved around.
- Everything between the tables and the sockets: reading commands, names, finding a table, outboxes,
  and the limits on lines and silence.
- That a half-typed command, however long, holds up neither a guest's messages nor a shutdown, that a
  half-typed name holds up no shutdown, and that no part of an overlong line is run.
- That a guest who repeats commands can't get another cut off, flood them with anything but talk, or
  leave work piling up in the lobby.
- The sizes of the allowances for talk, how fast they're regained, and that nothing else refills them.
- That a guest who keeps up hears all of a flood of talk.
- That the server keeps a game moving when someone leaves, goes silent or stops reading, and races for
  a name, a seat or the last moment of a turn.
- That a player whose machine takes no text is away after 60 to 65 seconds, and no sooner.
- That codes are random, when they expire, the 5 seconds between returns, and that a replaced connection
  is sent nothing after its goodbye. Drawn drops and returns are checked against a plain model of the
  clock and the messages.
- The limits on games that stand still, and that a shutdown doesn't wait for 10,000 of them.
- That games go on in 64 to 256 MB while strangers use up all the room for games and connections.
- That a computer beats random play, and that the built server runs 100 games at once.

Games are kept only in memory, and the connection isn't encrypted, so anyone who can read your
traffic can read your code.
