# Notes

## Rules that must always hold
1. A call goes where the wiring led when it was dialed, whatever is swapped afterward.
2. Every telephone can be reached by exactly one number.
3. A swap redirects every number that shares the path, and no other.
4. No line carries two calls at once.
5. A friendship forms only when one person really offers what the other needs.
6. No amount of bad wiring makes a town impossible to finish.
7. A swap and its immediate undoing leave every number's destination and credit as they were.
8. Every friendship has an operator to credit.
9. After `again`, nobody lives where they did in the town before, and that includes the recordings.
10. Some wiring always keeps all of a night's bookings at once.
11. A booked call gets through to its friend exactly when its number led there at midnight, and each one that doesn't is exactly one complaint.
12. `try` changes nothing, and truly foretells the swap.
13. `ready` never puts midnight off, and no night has two midnights.
14. Outside the hush, `ready` changes nothing.
15. An ordinary call that's under way ends as it would have if nobody had typed `ready`.
16. A town's announcements count its mended troubles from 1 to 24, each number once.
17. Nothing that a player does in the hush, except `ready`, changes how far off midnight is.

## Other rules that a player would notice
- A line is the line to one telephone. The trunks between switches have room for any number of calls.
- Only two contacts of one switch can be swapped.
- Nothing is saved, for now, so a town ends when the server stops.
- Players are on one side, so there are no passwords, no limit for each address, and no pause between prompted calls. Anyone can use a name that's been left, and one client can hold all 200 places.
- The town stands still while nobody is signed in.
- Each person makes a call each night, unless a listener has already prompted one. Someone dials every five steps, and when all have finished a call the paper comes out, or the hush begins if there are bookings.
- A call belongs to the night in which it ends. So a second call that's still going at dawn is that person's call for the next night, and is in the next paper. One that's still going at the hush ends in the same night.
- Listening to an idle person makes them call at once, except from the hush until the paper. Recordings never call, and offer nothing.
- A person in trouble always dials the same number. Once they're helped, they ring one of their friends instead.
- New friends each take down the number that reaches the other as they hang up. If a swap came during their call, that may not be the number that was dialed.
- A friend keeps dialing that number until a call to it goes astray, even to a busy tone. They then take down the number that's right as they hang up. Friendships never end.
- A friendship forms when the conversation ends, whether or not anyone is listening. Either the caller or the answerer can be the one in need.
- A line is in use from the moment that its receiver is lifted, so ringing yourself gets the busy tone. If two calls reach a line together, the older gets it.
- The credit for a friendship goes to the operator who had the credit for the number when it was dialed, and stays with them.
- A swap gives its operator the credit for the numbers that it moves, unless it's an undoing: a swap of the same two contacts as the town's previous one, in either order and by anyone. That puts every number's credit back as it stood before the previous swap, so a third such swap restores what the first gave.
- Only the very next swap is an undoing, so two swaps that are undone in reverse order take the credit.
- Time, calls, other commands and refused swaps don't come between a swap and its undoing. An undoing is announced and counted like any swap. A new town has no previous swap.
- If a friend dials a number that nobody has the credit for, the call is credited to whoever had it when they took the number down. A booked number is taken down at dawn.
- At each dawn of an unfinished town, up to three people who have been helped book a call to their helper, at the number that reaches them then. They're drawn at random, nobody is in two bookings, and there are fewer than three only when no other pair could be added.
- A booked number never changes, even if its caller learns a newer one. It's for the booked call alone, which is made as well as the caller's ordinary one.
- Midnight is 20 steps after the hush begins, unless someone is ready sooner, and everyone is told of both, even with lamps off. Nobody begins an ordinary call from the hush until the paper, which comes out after midnight, in the step that the last call ends.
- Someone who signs in during the hush is told of it in the last line of their welcome, with the count that `bookings` would give. Nobody else gets that line.
- In the hush, one operator's `ready` brings midnight to the next step, however the bookings are wired. It can't be taken back, and is for that hush alone. The others are told, even with lamps off, but only if midnight came nearer.
- `ready` picks a later step only if a call under way to or from a booked caller could last past midnight, or one to or from a booked friend until the booked call rings, three steps after. That includes a call that's still being dialed. It then picks the first step that's clear, which is at most six away, however the booking is wired. No call is cut off. A call that's still being dialed is allowed its full length, so if it gets the busy tone, another `ready` may bring midnight nearer.
- Any other call carries on through an early midnight.
- A booking waits until midnight, when all are dialed and judged together. After that, neither `bookings` nor a swap's reply shows it. With none waiting, `bookings` gives no time for midnight.
- Only a broken booking is a complaint, and it's one even if the call makes a friendship. In all else, a booked call is like any call to a friend, so a caller who goes astray takes down the right number.
- The paper after a midnight names each booking as kept or broken, gives the total of complaints, and has one more small ad for each that was kept, while there are talents left to tell.
- When the last trouble is mended, waiting bookings lapse without complaint, and any hush ends. If it's mended between midnight and the paper, the souvenir edition names that midnight's bookings.
- The inspector's verdict is "spotless" for no complaints, "satisfactory" for 1 to 5, and "a disgrace" for more. A new town has no bookings or complaints.
- `try` refuses what `swap` refuses. Nobody else is told of it, and it isn't counted as a swap.
- A person who turns a caller down hints at their talent, unless they've already helped someone in this town. Having been helped makes no difference, and the call takes as many steps either way.
- All players share one notebook. It has only what someone has overheard or read in a small ad, and leaves out what's settled. A clue counts as overheard if an operator was plugged in when it was said, even one who had fallen behind.
- A player isn't shown lamps while listening to a call.
- Only the latest paper is kept. Once the town is happy, its souvenir edition has the stories of the last night's friendships, and stays until someone types `again`.
- The layout after `again` is drawn at random from those in which everyone has moved. Someone may return to a home from an earlier town.
- A name is 1 to 16 ASCII letters or digits, whatever their case, and is free again when its player leaves.
- A connection is closed for a first line that isn't a name, five minutes without a free name (whatever else it sends), a line that's left half typed for five minutes, or a line of over 256 bytes. There's room for 200 players.
- A player who stops reading misses news, and is told so. They're disconnected if nothing can be sent to them for a minute.
