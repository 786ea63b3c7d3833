# Reviews

## 2027-01-08, at a793805: no bug found

### What was tried
All of it was on the built server, over real sockets.
- 64 whole towns on 32 seeds, half of them after `again`, with two players swapping, listening and typing `ready` at random. A third player's news and papers were compared with a separate model, over about 2,300 midnights: the wiring, what `try` foretold, each booked call, the complaints, and one story for each friendship. Towns were won in the evening, in the hush and after midnight.
- `ready` with a call under way to or from someone in a booking, with a wrongly wired booking, and after everyone had left in the hush.
- Odd names and commands, CR LF, invalid UTF-8, lines of 256 and 257 bytes, an HTTP request, a half-closed connection, 20 clients asking for one name, and a 201st player.
- The five-minute and one-minute limits in real time, a reader who falls behind, and a restart.
- 30,000 swaps with 200 connected, 198 of them not reading. They took 76 s, but another player's replies never took over 30 ms.

### For the owner to decide
README.md or NOTES.md allows each of these. All use `--seed 1`. In the first two, Ann types `swap 231 232` and `listen bram` in night 1, and goes on just before night 2's hush, as Nell's call to Bram is ending.

1. **`ready` can spoil a friendship that was on its way, with no warning.** Ann: `swap 33 31`, `swap 333 332`, `listen ida`, and `ready` as the hush falls. Midnight comes while Ida is still dialing Bram, so she gets the busy tone. Without `ready`, they become friends. She can ring again after the paper. Should `ready` wait for such a call? It does wait for one that's a digit further on.
2. **Midnight isn't always the next step, as the ticket asks.** Ann: `listen odile`, and `ready` as the hush falls. The reply is "You're ready. Midnight is 3 steps away." It's the same after `swap 1 2`, when the booked call isn't going to Odile at all. This is the open question in NOTES.md.
3. **Two swaps that are undone in reverse order take the credit.** Ann: `swap 231 232`. Bob: `swap 1 2`, `swap 11 12`, `swap 11 12`, `swap 1 2`. Ann: `listen bram`. The wires are as Ann left them, but "Operator Bob crossed the wires." A player who backs out of an experiment could do this by accident.

These were seen too, and NOTES.md has them as settled: repeating `listen odile` gave Bram 65 busy tones and no friendship, anyone can take a name that's been left, and a restart loses the town.

### What's called proved
Three slips were made in a scratch copy, and all 162 claims still held. README.md now says where those proofs stop. The program has none of these faults.
- A `swap` that also cuts the hush short. **No test in src/ notices this either,** even with `--thorough`.
- A `ready` in the hush that also crosses two wires. Tests catch it.
- An `again` that keeps the old town's complaints. A test catches it.
