# Notes

## What must always hold
1. The trick goes to the card closest around the compass to the final wind, and a tie goes to the
   earlier card.
2. A player who can follow suit must, and one who can't may play any card.
3. I play only my own cards, once each, on my own turn, and never within 3 seconds of missing a turn in
   that game. A card that's refused costs me nothing.
4. Nobody sees my hand. A computer chooses from only what a person in its seat could see.
5. My chain loses vanes only when a vane that I win tangles it, and I score for what's left on it.
6. Nobody can stop or hold up my game, shorten my turn or get me cut off, whether by leaving, going
   silent, going and coming back, repeating a command or using up the server's memory. However slowly
   they read, my commands and my game's messages never wait for them. What they cause to be sent to me
   can't get me cut off so long as my machine keeps taking text.
7. While I'm connected and reading, I'm sent every message of my game, whatever others did and
   whatever I've half typed.
8. Only my code gets anyone my seat or a sight of my hand, and one connection at most acts for my seat.
   Nobody else is ever sent that code while it works, not even unbroken inside a name or talk.
9. I come back to my own hand, chain and score, changed only by the play of the game meanwhile.
10. What I say reaches only my own table, as one line under my own name. It plays no card, and changes
    no hand, score, miss or turn's clock.

## Other rules
- The spec leaves open the suits, off-suit winners, swings, tangles and scores. The owner has settled
  them as README.md gives them.
- A name is 1 to 16 ASCII letters or digits, and is held while its owner is connected or away from a
  game. Case doesn't tell names apart. `back` and `say` are names, and `quit` isn't. There are no
  accounts.
- A name that contains anyone's working code, in any case, gets `To get your seat back, type back and
  then that code.` That changes nothing, and isn't a return. A line that couldn't be a name anyway gets
  the usual advice on names.
- Anyone may join a table that has a free seat and no game under way. `tables` lists the oldest 20.
- Before a game, a guest is told of up to 20 comings and goings at once, and then of one every 5
  seconds. If there are more, they're told to type `look`. Nobody is refused a seat for this. Apart
  from this and talk, no message is ever left out or replaced.
- `say TEXT` sends `Ann says: TEXT`, and nothing else, to everyone connected at the table. It's never
  replayed. TEXT is all that follows the word, less the spaces at its ends, and bytes that aren't UTF-8
  become U+FFFD.
- Only the speaker is told of a refused `say`. The first of these that applies is the reason: they're at
  no table, there's no TEXT (`Say what?`), it has a character in U+0000 to U+001F or U+007F to U+009F,
  even a tab at either end (`Say that in plain text.`), it has anyone's working code, in any case
  (`Keep your code to yourself.`), or their allowance or the table's has run out.
- A speaker's allowance lasts for as long as their name is held. Whoever takes a free name has a full one.
- Others' talk is left out for a guest while 16 KB of it has yet to reach their machine, or 16 KB of
  anything is waiting in their outbox. For each gap they're told `You're too far behind to hear all
  that's said.` The speaker and the others still get the line.
- The host is whoever has sat there longest, and only the host starts a game, even at a full table.
- People play in the order in which they sat down, and then the computers. The host leads the first
  round, and the next seat leads each later one.
- A game starts in a north wind, which then carries over between tricks and rounds.
- The cards that aren't dealt stay unseen, and each round has a new shuffle.
- With two or more connected people at a table, a turn lasts 90 seconds, and then a computer picks the
  card. After such a miss it lasts 15 seconds, until that person plays a card. Someone alone, or whose
  companions are all away, has no turn limit, but is still disconnected after 30 silent minutes.
- A card that's too late, held or not and in turn or not, gets `Too late. A computer played ENE3 for
  you.`, with the card that was played. If it's that person's turn, `It's your turn again. Send your
  card in a few seconds.` follows. Nobody else is told, and other commands work as usual.
- As a game starts, each person is privately told a code of 12 random capitals and digits, without 0,
  O, 1 or I. It lasts until the game ends, or they type `leave` or `quit`. Those give up the seat for
  good, and a computer takes over as their regent.
- A person whose connection ends in any other way during a game is away, even if the server ended it
  for silence or for not reading. The others are told, and `look` lists who is away. Between games,
  they just leave the table.
- A computer plays for someone who is away, under their name. That isn't a miss, and doesn't clear one.
  Its pause counts from the start of the turn, so it plays at once if they drop later than that.
- `back CODE`, in any case and in place of a name, returns a person to their seat and shows them `look`.
  Nothing is replayed. It's refused less than 5 seconds after that code's last return.
- A code also works while the old connection is open, and the others aren't told. That connection is
  sent what was already waiting for it and a goodbye, and nothing more from it is run. If it has stopped
  reading, it's closed when its 60 seconds are up.
- A return restarts the turn's clock, unless a connected person was already waiting for another seat.
  It never clears a miss.
- After a game, the computers and those who are away get up, and the others stay seated.
- A game stands still while someone is away from it and nobody is connected, within the limits that
  README.md gives. A table with nobody connected or away closes at once.
- A guest is disconnected after 60 silent seconds before giving a name, after 30 silent minutes once
  they have one, or when 64 KB of text is waiting for them or they've stopped reading for 60 seconds.
- During a game, a guest has stopped reading if their machine takes none of the text that's waiting,
  counted from the start of the game at the earliest. Between games, that only counts once their socket
  is full.
- A line may have 256 bytes. No part of a longer one is run, and when it ends its sender is told `That
  line is too long.` once. If it's meant as a name, it ends the connection.
- A shutdown ends every game at once, and doesn't wait for a half-typed name or command of any length,
  which is never run.

These are known limits, which the owner has accepted:
- A computer's thinking time isn't hidden, and is a weak hint of how many legal cards it holds.
- A host can't keep anyone out of a free seat, and a silent host isn't replaced. They can keep a table
  from starting until they're disconnected, and the others can only open another.
- One address may leave any number of games standing still, and so use up the room for them.
- After too much coming and going, someone can sit down and listen unannounced.
- Padding or unusual characters can make talk look like the server's words.
- `say` needs an ordinary space after it.
- A prompt doesn't restart the 30 silent minutes.
- A full server refuses even a working code.
- Minutes of talk can fill the machine of a player who reads nothing, or far slower than the table
  talks, and 60 seconds later they're cut off. Their code still gets their seat back.
- A caller with a large backlog of unread replies holds a shutdown for about 3.5 seconds.
- One `say` can test up to 241 guesses at a code.
- If a bug panics while the server plays a card, that's logged, and the game stands still with nothing
  said to its players until they leave. If they're then cut off, their names stay held until they come
  back and leave. Other tables carry on. No input is known to do that.
