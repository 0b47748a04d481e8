# Reviews

## 2027-01-07, of b4ef2dd
Everything here was seen on the built server, over loopback.

### Bugs, worst first
**1. A slow listener can make a speaker miss turns, and get a late card of theirs played.**

Input: Ann and Bob start a game at a table of three, with `--pause 0s`. Ann reads at once. Bob reads
about 3 KB a second: he sets `SO_RCVBUF` to 1024 before he connects, and reads all that has come every
200 ms. 70 seconds into her first turn, Ann sends 500 lines in one write, each `say ` and 252 letters.
Then she sends a legal card, either (a) at 71 seconds or (b) at 91 seconds.

Right answer: in (a) her card is played, as it is at once when Bob reads quickly. In (b) she's told of
her miss at 90 seconds, and the card gets `Too late.` Talking changes no miss (rule 14, and the ticket's
"Must hold"), and a card sent within 3 seconds of a miss is never played (rule 8). NOTES.md allows the
speaker's later commands a wait of up to 250 ms, and doesn't say that her game's messages wait at all.

What it did:
- (a) In 3 runs of 3, Ann was out of time at 90 seconds, a computer chose for her, and the card that
  she'd sent 19 seconds before was refused as too late.
- (b) In 3 runs of 4 the card was held for 5 to 21 seconds. In one of those she had won the missed trick,
  and her late WNW3 was led to the next.
- In one run each of (a) and (b), she heard nothing of her game until 112 seconds. By then she had missed
  a second turn too, and its prompt came together with the news that she'd missed it.

It takes a large paste, and how long it lasts varies. With 2,000 lines she lost a whole 90-second turn.
With Bob on default socket settings and reading 100 KB a second, 10,000 lines held her card for 19
seconds. A listener who doesn't read at all cost her under a second.

**2. A shutdown waits for a half-typed `back` or name.** This one is small.

Input: connect, send `back ABC` or `An` with no line end, and send the server SIGTERM.

Right answer: it stops at once. NOTES.md says that a shutdown "ends every game at once, and doesn't wait
for a half-typed command of any length", and an earlier ticket called the same wait a fault.

What it did: it stopped after 3.4 seconds, with exit code 0, and logged that the time for shutting down
ran out. A player at a table got her goodbye after 0.65 seconds. With only a named guest's line half
typed, both took 0.01 seconds.

### For the owner to decide
These are known gaps, or look deliberate, but each could hurt a player.
- **A flood of talk can cost a slow reader their turn.** Cat said 260 KB and then played. Bob, reading
  1 KB a second, was out of time after 90 seconds, and saw his prompt after 133. Limit the rate of talk?
- **A stranger can listen unannounced.** Mal joined and left Ann's table 11 times, which got her the
  line about too much coming and going. He then sat down, she was told nothing, and he heard what she
  said next. Nor can a host put him out.
- **A code can still be given away by a slip.** `back` and a code with no space became a name, which
  another guest saw in `tables`. Ann, away and connected again as Ann2, could say Ann's code to a table.
  A code with a space in it passes too. Anyone who reads it can take the seat.
- **Talk can look like a line from the server.** U+2028 and U+202E are passed on, and so is a run of
  spaces that puts `Bob leaves.` at column 81, where a terminal wraps. Each is still one line by LF.
- **Accepted already:** once one caller had left 10,000 games standing still, a lone player who dropped
  lost her game, and was told only `No seat is held for that code.` Nobody else can start a silent
  host's table.

### What else was tried, and found right
- 600 whole games at tables of 3, 4 and 5, with 45 shared wins, against a separate model of the wind,
  the tricks, the tangles, the scores and every hint in 21,600 prompts.
- Every byte before, within and after `say`, broken UTF-8, lines of 256 and 257 bytes, names and talk
  that look like commands or HTTP, and odd values of `--pause`.
- 24 callers at once for a minute, who joined, played, talked, dropped and took over each other's seats
  by code. Nothing panicked, and no table with a free seat was left behind.
- Four guests flooding one table while a fifth read at various speeds. The quick readers heard every
  line. A guest who read nothing for 400 seconds after a flood stayed connected.
- On the real clock: turns of 90 and 15 seconds, a late card, 60 seconds without a name, and a still
  game just before and after its 10 minutes.
- 10,000 still games beside 14,000 live ones, in 570 MB. Computers kept their pace while 50 guests
  repeated `tables`.

Not tried: the 30 minutes of silence, and what a computer's thinking time gives away.
