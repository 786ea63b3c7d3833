# Reviews

## 2027-01-08, at a793805: no bug found

### What was tried
All of it was on the built server, over real sockets.
- 64 whole towns on 32 seeds, half of them after `again`, with two players swapping, listening and typing `ready` at random. A third player's news and papers were compared with a separate model, over about 2,300 midnights: the wiring, what `try` foretold, each booked call, the complaints, and one story for each friendship. Towns were won in the evening, in the hush and after midnight.
- `ready` with a call under way to or from someone in a booking, with a wrongly wired booking, and after everyone had left in the hush.
- Odd names and commands, CR LF, invalid UTF-8, lines of 256 and 257 bytes, an HTTP request, a half-closed connection, 20 clients asking for one name, and a 201st player.
- The five-minute and one-minute limits in real time, a reader who falls behind, and a restart.
- 30,000 swaps with 200 connected, 198 of them not reading. They took 76 s, but another player's replies never took over 30 ms.

### For the owner to decide
README.md or NOTES.md allows each of these. All use `--seed 1`. In the first two, Ann types `swap 231 232` and `listen bram` in night 1, and goes on just before night 2's hush, as Nell's call to Bram is ending.

1. **`ready` can spoil a friendship that was on its way, with no warning.** Ann: `swap 33 31`, `swap 333 332`, `listen ida`, and `ready` as the hush falls. Midnight comes while Ida is still dialing Bram, so she gets the busy tone. Without `ready`, they become friends. She can ring again after the paper. Should `ready` wait for such a call? It does wait for one that's a digit further on.
2. **Midnight isn't always the next step, as the ticket asks.** Ann: `listen odile`, and `ready` as the hush falls. The reply is "You're ready. Midnight is 3 steps away." It's the same after `swap 1 2`, when the booked call isn't going to Odile at all. This is the open question in NOTES.md.
3. **Two swaps that are undone in reverse order take the credit.** Ann: `swap 231 232`. Bob: `swap 1 2`, `swap 11 12`, `swap 11 12`, `swap 1 2`. Ann: `listen bram`. The wires are as Ann left them, but "Operator Bob crossed the wires." A player who backs out of an experiment could do this by accident.

These were seen too, and NOTES.md has them as settled: repeating `listen odile` gave Bram 65 busy tones and no friendship, anyone can take a name that's been left, and a restart loses the town.

### What's called proved
Three slips were made in a scratch copy, and all 162 claims still held. README.md now says where those proofs stop. The program has none of these faults.
- A `swap` that also cuts the hush short. **No test in src/ notices this either,** even with `--thorough`.
- A `ready` in the hush that also crosses two wires. Tests catch it.
- An `again` that keeps the old town's complaints. A test catches it.

## 2027-01-08, at 978d6e6: no bug found

### What was tried
This review looked where the last one didn't: at what players hear and read, and at clients that don't wait for replies. All of it was on the built server, over real sockets.
- 60 whole towns on 30 seeds, half of them after `again`, with listening, swaps in mid-call and `ready` at random. These were compared with a separate model:
  - About 4,900 overheard calls: the digits, who speaks, and that a rescue is heard exactly when a friendship follows.
  - About 11,800 pages of `notes`, against what had been overheard and what either of two players had read in a small ad.
  - 223 morning papers, against another player's lamps: the figures, the crossed lines, the society column, and that everyone made a call.
  - Each souvenir's count of swaps, and that it stays the same through later calls and swaps.
- README.md's first friendship, 60 times with different pauses, and odd or extreme values of `--seed` and `--pace`.
- 200 players on one call, a 201st after they'd been idle, and SIGTERM with all of them connected.
- 8,000 connections that were cut or reset at a random byte. No name was left taken, and nothing after `quit` was run.
- Commands sent a byte at a time while news arrived, a last line with no newline, and lines left half typed for minutes in real time.
- 20 players flooding commands, which didn't slow the town's clock. A player who lagged through 2.6 million swaps was told of every gap that the test could see.

### For the owner to decide
None of these breaks a rule of SPEC.md, and each could fairly be wanted. All use `--seed 1`.

1. **Someone who signs in during the hush isn't told of it.** Ann: `swap 231 232`, `listen bram`. In night 2's hush she types `swap 1 2`, and quits with two steps left, so the town stands still. Cy signs in later, and gets the usual welcome. Two steps on comes "Midnight. Bookings kept: 0 of 1. Complaints: 1.", which rules out a spotless verdict. Should the welcome give the countdown?
2. **Two friendships in one step are announced with the same count.** Within one step, Ann: `swap 231 232`, `listen bram`, `swap 1 3`, `listen silas`. Both announcements say "Troubles mended: 2 of 24.", and none says 1. The total is right.
3. **A helper still hints at a talent that's been used.** Ann: `swap 231 232`, `listen bram`. Once he and Odile are friends: `swap 231 233`, `listen otto`. Odile still says that she's up all night and "the gulls don't chat". It sounds like a lead, but nobody needs it now.
4. **The notebook takes a clue that its only listener missed.** Bob sends `listen bram` and 6,000 `help`s, and reads nothing. Ann makes 1,100 swaps at once. Bob is told that he fell behind, and is never sent Bram's words, but `notes` has Bram's need. NOTES.md says that it has "only what someone has overheard", so this depends on whether being plugged in counts. It takes a flood, and does no harm.
