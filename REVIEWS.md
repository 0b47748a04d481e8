# Reviews

## 2027-01-07, of b4ef2dd
Everything here was seen on the built server, over loopback.

### Bugs, worst first
**1. A slow listener can make a speaker miss turns, and get a late card of theirs played.**

Input: Ann and Bob start a game at a table of three, with `--pause 0s`. Ann reads at once. Bob reads
about 3 KB a second: he sets `SO_RCVBUF` to 1024 before he connects, and reads all that has come every
200 ms. 70 seconds into her first turn, Ann sends 500 lines in one write, each `say ` and 252 letters.
Then she sends a legal card, either (a) at 71 seconds or (b) at 91 seconds.

Right answer: in (a) her card is played, as it is at once when Bob reads quickly. In (b) she's told of
her miss at 90 seconds, and the card gets `Too late.` Talking changes no miss (rule 14, and the ticket's
"Must hold"), and a card sent within 3 seconds of a miss is never played (rule 8). NOTES.md allows the
speaker's later commands a wait of up to 250 ms, and doesn't say that her game's messages wait at all.

What it did:
- (a) In 3 runs of 3, Ann was out of time at 90 seconds, a computer chose for her, and the card that
  she'd sent 19 seconds before was refused as too late.
- (b) In 3 runs of 4 the card was held for 5 to 21 seconds. In one of those she had won the missed trick,
  and her late WNW3 was led to the next.
- In one run each of (a) and (b), she heard nothing of her game until 112 seconds. By then she had missed
  a second turn too, and its prompt came together with the news that she'd missed it.

It takes a large paste, and how long it lasts varies. With 2,000 lines she lost a whole 90-second turn.
With Bob on default socket settings and reading 100 KB a second, 10,000 lines held her card for 19
seconds. A listener who doesn't read at all cost her under a second.

**2. A shutdown waits for a half-typed `back` or name.** This one is small.

Input: connect, send `back ABC` or `An` with no line end, and send the server SIGTERM.

Right answer: it stops at once. NOTES.md says that a shutdown "ends every game at once, and doesn't wait
for a half-typed command of any length", and an earlier ticket called the same wait a fault.

What it did: it stopped after 3.4 seconds, with exit code 0, and logged that the time for shutting down
ran out. A player at a table got her goodbye after 0.65 seconds. With only a named guest's line half
typed, both took 0.01 seconds.

### For the owner to decide
These are known gaps, or look deliberate, but each could hurt a player.
- **A flood of talk can cost a slow reader their turn.** Cat said 260 KB and then played. Bob, reading
  1 KB a second, was out of time after 90 seconds, and saw his prompt after 133. Limit the rate of talk?
- **A stranger can listen unannounced.** Mal joined and left Ann's table 11 times, which got her the
  line about too much coming and going. He then sat down, she was told nothing, and he heard what she
  said next. Nor can a host put him out.
- **A code can still be given away by a slip.** `back` and a code with no space became a name, which
  another guest saw in `tables`. Ann, away and connected again as Ann2, could say Ann's code to a table.
  A code with a space in it passes too. Anyone who reads it can take the seat.
- **Talk can look like a line from the server.** U+2028 and U+202E are passed on, and so is a run of
  spaces that puts `Bob leaves.` at column 81, where a terminal wraps. Each is still one line by LF.
- **Accepted already:** once one caller had left 10,000 games standing still, a lone player who dropped
  lost her game, and was told only `No seat is held for that code.` Nobody else can start a silent
  host's table.

### What else was tried, and found right
- 600 whole games at tables of 3, 4 and 5, with 45 shared wins, against a separate model of the wind,
  the tricks, the tangles, the scores and every hint in 21,600 prompts.
- Every byte before, within and after `say`, broken UTF-8, lines of 256 and 257 bytes, names and talk
  that look like commands or HTTP, and odd values of `--pause`.
- 24 callers at once for a minute, who joined, played, talked, dropped and took over each other's seats
  by code. Nothing panicked, and no table with a free seat was left behind.
- Four guests flooding one table while a fifth read at various speeds. The quick readers heard every
  line. A guest who read nothing for 400 seconds after a flood stayed connected.
- On the real clock: turns of 90 and 15 seconds, a late card, 60 seconds without a name, and a still
  game just before and after its 10 minutes.
- 10,000 still games beside 14,000 live ones, in 570 MB. Computers kept their pace while 50 guests
  repeated `tables`.

Not tried: the 30 minutes of silence, and what a computer's thinking time gives away.

## 2027-01-08, of be6c92a
This looked where the review above didn't. The code hasn't changed since, so its two bugs still stand.
Everything here was seen on the built server, over loopback.

### Bug
**With little memory, one stranger can stop everyone's games for good.** It takes a small server: it
happened with limits of 64 and 96 MB, and not with 128 or 256 MB.

Input: run the server with `STET_MEMORY=64M`. Ten people each play a game against computers. A stranger
connects, sends a new name and `start`, waits for the prompt, and resets the connection. He repeats that
about 9,000 times, on one connection at a time, which takes 6 seconds.

Right answer: the ten games go on. Nobody can get me cut off, or stop the computers at my table, by
repeating a command (rule 7). The owner has accepted only that one caller can use up the room for games
that stand still. NOTES.md says that no input is known to stop a game by a panic, and README.md gives
no least amount of memory.

What it did, in 3 runs of 3:
- 29 of the 30 games stopped with nothing said, and `look` showed `Waiting for King Boreas...` or
  another computer. The thirtieth player was cut off.
- A newcomer was reset on giving a name, with no message, even 5 minutes after the stranger had gone.
- After 10.5 minutes newcomers were welcome again, but all 29 games were still stopped.
- The log had `task stopped: Memory`, and the panic `the shared state can't grow`.

With `STET_MEMORY=96M` it took 10,000 still games, and then 292 guests who each sent `rules` 5,000 times
and didn't read. One or two of the ten players were cut off in each of 3 runs, and in one run the other
nine games stopped.

### For the owner to decide
- **A link that dies without a word isn't noticed for 17 minutes.** Ann's socket dropped every packet
  from the start of her game with Bob. She never became away, so Bob waited out all 27 of her turns,
  which took 8 minutes. Then her code had expired, her name was "taken", and Bob's `start` got `Only Ann
  can start the game.` She was unseated 9 minutes later. The 60 seconds that NOTES.md gives for someone
  who has stopped reading didn't apply. At a quiet table before a game, it took 3 minutes.
- **Someone who waits patiently can be cut off in their first turn.** Bob joined Ann and typed nothing
  more. She started after 29 minutes 40 seconds. Ten seconds into his 90 he was disconnected for
  silence, with no warning, and a computer played his card. His code worked. Should a prompt restart
  the 30 minutes?
- **A full server refuses a working code.** With the server limited to 256 open files, one local address
  took all the free slots with 156 silent, named guests. Ann's `back` got `The cloud is full.`
- **`say` needs an ASCII space after it.** With U+3000, the space of Japanese keyboards, or with U+00A0,
  the reply is `That isn't a command.`

### What else was tried, and found right
- 52,000 `look`s in 300 whole games, with 503 drops, 490 returns and takeovers, and 138 people who left
  to start another game. A separate model checked the hands, chains, scores, trick, who was away and the
  compass in all 16 winds. After each game the codes had expired and just the right names were free.
- The 30 minutes of silence on the real clock: alone in a game and then back to the same hand, while
  being sent messages, and after a half-typed line.
- A computer's thinking time, over 1,200 plays for someone who was away. The median was 0.35 to 0.41 ms
  with 1 to 6 legal cards, and 0.52 ms with 9, and the ranges overlap. It's a weak hint, as NOTES.md says.
- Floods at the name prompt from up to 1,000 callers, and endless lines from 200, delayed nobody. 3,000
  guests repeating `tables` beside 10,000 open tables held one card for 4.5 seconds, and no later one.
  400,000 games started and left took no lasting memory.
- `back`, a card and `quit` in one write before a half-close, `quit` just before a reset, a second
  `start` during a game, the list of the oldest 20 tables, and a second server on the same port.
- SIGTERM, SIGINT and a restart at once on the same port. Players got their goodbye. A caller with a
  large backlog of unread replies holds a shutdown for 3.5 seconds, which is the listener's way.
