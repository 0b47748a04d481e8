# Notes

## What must always hold
1. The trick goes to the card closest around the compass to the final wind, and a tie goes to the
   earlier card.
2. A player who can follow suit must, and one who can't may play any card.
3. I play only my own cards, once each, on my own turn, and never within 3 seconds of missing a turn in
   that game. A card that's refused costs me nothing.
4. Nobody sees my hand. A computer chooses from only what a person in its seat could see.
5. My chain loses vanes only when a vane that I win tangles it, and I score for what's left on it.
6. Nobody can stop or hold up my game, shorten my turn or get me cut off, whether by leaving, going
   silent, going and coming back, repeating a command or using up the server's memory. However slowly
   they read, my commands and my game's messages never wait for them. What they cause to be sent to me
   can't get me cut off so long as my machine keeps taking text.
7. While I'm connected and reading, I'm sent every message of my game, whatever others did and
   whatever I've half typed.
8. Only my code gets anyone my seat or a sight of my hand, and one connection at most acts for my seat.
   Nobody else is ever sent that code while it works, not even unbroken inside a name or talk.
9. I come back to my own hand, chain and score, changed only by the play of the game meanwhile.
10. What I say reaches only my own table, as one line under my own name. It plays no card, and changes
    no hand, score, miss or turn's clock.

## Other rules
**Names and tables**
- A name is 1 to 16 ASCII letters or digits, and is held while its owner is connected or away from a
  game. Case doesn't tell names apart. `back` and `say` are names, and `quit` isn't. There are no
  accounts.
- A name that contains a working code gets `To get your seat back, type back and then that code.` That
  isn't a return. A line that couldn't be a name anyway gets the usual advice on names.
- Anyone may join a table that has a free seat and no game under way, by the name of anyone there.
  `tables` lists the oldest 20.
- The host is whoever has sat there longest, and only the host starts a game, even at a full table.
- Before a game, a guest is told of up to 20 comings and goings at once, and then of one every 5
  seconds. If there are more, they're told to type `look`. Nobody is refused a seat for this. Apart
  from this and talk, no message is ever left out or replaced.
- After a game, the computers and those who are away get up, and the others stay seated. A table with
  nobody connected or away closes at once.

**Playing**
- People play in the order in which they sat down, and then the computers.
- A game starts in a north wind, which then carries over between tricks and rounds.
- The cards that aren't dealt stay unseen.
- A card that's too late, held or not and in turn or not, gets `Too late. A computer played ENE3 for
  you.`, with the card that was played. If it's that person's turn, `It's your turn again. Send your
  card in a few seconds.` follows. Nobody else is told, and no other command is too late.

**Talk**
- What's said is all that follows `say`, less the spaces at its ends. Bytes that aren't UTF-8 become
  U+FFFD.
- The first of these that applies is the reason for refusing it: the speaker is at no table, there's no
  text (`Say what?`), it has a character in U+0000 to U+001F or U+007F to U+009F, even a tab at either
  end (`Say that in plain text.`), it has a working code (`Keep your code to yourself.`), or an allowance
  has run out.
- A speaker's allowance lasts for as long as their name is held. Whoever takes a free name has a full one.
- A guest is too far behind for others' talk while 16 KB of it has yet to reach their machine, or 16 KB
  of anything is waiting in their outbox. For each gap they're told `You're too far behind to hear all
  that's said.` The speaker and the others still get the line.

**Going and coming back**
- A code has only capitals and digits, without 0, O, 1 or I, and may be typed in any case.
- The computer that takes over after `leave` or `quit` plays as that person's regent. Someone whose
  connection ends in any other way during a game is away, even if the server ended it for silence or for
  not reading. The others are told, and `look` lists who is away. Between games, they just leave the table.
- A computer plays for someone who is away under that person's own name. Its pause counts from the start
  of the turn, so it plays at once if they drop later than that.
- Someone who comes back is shown `look`, and nothing is replayed.
- If their old connection is still open, the others aren't told. It's sent what was already waiting for
  it and a goodbye. If it has stopped reading, it's closed when its 60 seconds are up.

**Connections**
- A guest is disconnected after 60 silent seconds before giving a name, and after 30 silent minutes once
  they have one, even in a turn that has no limit.
- They're also disconnected when 64 KB of text is waiting for them, and the rest is dropped.
- The 60 seconds for taking no text count from the start of the game at the earliest. Between games, they
  only count once the guest's socket is full.
- A line may have 256 bytes. When a longer one ends, its sender is told `That line is too long.` once. If
  it's meant as a name, it ends the connection. A blank command gets `help`.
- A name or command that's half typed at a shutdown is never run.

## Known limits
The owner has accepted these.
- A computer's thinking time isn't hidden, and is a weak hint of how many legal cards it holds.
- A host can't keep anyone out of a free seat, and a silent host isn't replaced. They can keep a table
  from starting until they're disconnected, and the others can only open another.
- One address may leave any number of games standing still, and so use up the room for them.
- After too much coming and going, someone can sit down and listen unannounced.
- Padding or unusual characters can make talk look like the server's words.
- `say` needs an ordinary space after it.
- A prompt doesn't restart the 30 silent minutes.
- A full server refuses even a working code.
- Minutes of talk can fill the machine of a player who reads nothing, or far slower than the table
  talks, and 60 seconds later they're cut off. Their code still gets their seat back.
- A caller with a large backlog of unread replies holds a shutdown for about 3.5 seconds.
- One `say` can test up to 241 guesses at a code.
- If a bug panics while the server plays a card, that's logged, and the game stands still with nothing
  said to its players until they leave. If they're then cut off, their names stay held until they come
  back and leave. Other tables carry on. No input is known to do that.
