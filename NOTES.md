# Notes

## Open questions about the spec
- **Who is credited when an undoing leaves a friend with a wrong number?** A friend can take a number down between a swap and its undoing. It then reaches someone else, and can make a friendship, though nobody may have the credit for it any more. Rule 8 needs a name, so it's the operator who had the credit when the number was taken down. The alternative is the one who undid the swap.

## Rules that must always hold
1. A call goes where the wiring led when it was dialed, whatever is swapped afterward.
2. Every telephone can be reached by exactly one number.
3. A swap redirects every number that shares the path, and no other.
4. No line carries two calls at once.
5. A friendship forms only when one person really offers what the other needs.
6. No amount of bad wiring makes a town impossible to finish.
7. A swap and its immediate undoing leave every number's destination and credit as they were.
8. Every friendship has an operator to credit.
9. After `again`, nobody lives where they did in the town before, and that includes the recordings.

## Other rules that a player would notice
- A line is the line to one telephone. The trunks between switches have room for any number of calls.
- Only two contacts of one switch can be swapped.
- Nothing is saved, for now, so a town ends when the server stops.
- Players are on one side, so there are no passwords, no limit for each address, and no pause between prompted calls. Anyone can use a name that's been left, and one client can hold all 200 places.
- The town stands still while nobody is signed in.
- Each person makes a call each night, unless a listener has already prompted one. Someone dials every five steps, and the paper comes out when all have finished a call.
- A call belongs to the night in which it ends. So a second call that's still going at dawn is that person's call for the next night, and is in the next paper.
- Listening to an idle person makes them call at once. Recordings never call, and offer nothing.
- A person in trouble always dials the same number. Once they're helped, they ring one of their friends instead.
- New friends each take down the number that reaches the other as they hang up. If a swap came during their call, that may not be the number that was dialed.
- A friend keeps dialing that number until a call to it goes astray, even to a busy tone. They then take down the number that's right as they hang up. Friendships never end.
- A friendship forms when the conversation ends, whether or not anyone is listening. Either the caller or the answerer can be the one in need.
- A line is in use from the moment that its receiver is lifted, so ringing yourself gets the busy tone. If two calls reach a line together, the older gets it.
- The credit for a friendship goes to the operator who had the credit for the number when it was dialed, and stays with them.
- A swap gives its operator the credit for the numbers that it moves, unless it's an undoing: a swap of the same two contacts as the town's previous one, in either order and by anyone. That puts every number's credit back as it stood before the previous swap, so a third such swap restores what the first gave.
- Time, calls, other commands and refused swaps don't come between a swap and its undoing. An undoing is announced and counted like any swap. A new town has no previous swap.
- If a friend dials a number that nobody has the credit for, the call is credited to whoever had it when they took the number down.
- All players share one notebook. It has only what someone has overheard or read in a small ad, and leaves out what's settled.
- A player isn't shown lamps while listening to a call.
- Only the latest paper is kept. Once the town is happy, its souvenir edition has the stories of the last night's friendships, and stays until someone types `again`.
- The layout after `again` is drawn at random from those in which everyone has moved. Someone may return to a home from an earlier town.
- A name is 1 to 16 ASCII letters or digits, whatever their case, and is free again when its player leaves.
- A connection is closed for a first line that isn't a name, five minutes without a free name (whatever else it sends), a line that's left half typed for five minutes, or a line of over 256 bytes. There's room for 200 players.
- A player who stops reading misses news, and is told so. They're disconnected if nothing can be sent to them for a minute.
