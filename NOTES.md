# Notes

## Rules that must always hold
1. A call goes where the wiring led when it was dialed, whatever is swapped afterward.
2. Every telephone can be reached by exactly one number, and a swap redirects just the numbers that share its paths.
3. No line carries two calls at once.
4. A friendship forms only when one person really offers what the other needs, and it has an operator to credit.
5. No amount of bad wiring makes a town impossible to finish.
6. A swap and its immediate undoing leave every number's destination and credit as they were.
7. `try` changes nothing, and truly foretells the swap.
8. Some wiring always keeps all of a night's bookings at once. A booked call gets through to its friend exactly when its number led there at midnight, and each one that doesn't is exactly one complaint.
9. No night has two midnights. Of all that a player does in the hush, only `ready` moves midnight, and never further off. `ready` changes nothing outside the hush, and never changes how an ordinary call that's under way ends.
10. A town's announcements count its mended troubles from 1 to 24, each number once.
11. After `again`, nobody lives where they did in the town before, and that includes the recordings.

## Other rules that a player would notice
These are the ones that neither SPEC.md nor README.md gives.

### Calls
- A line is the line to one telephone, and the trunks between switches have room for any number of calls. A line is in use from the moment that its receiver is lifted, so ringing yourself gets the busy tone. If two calls reach a line together, the older gets it.
- Someone dials every five steps, and the town stands still while nobody is signed in. A call belongs to the night in which it ends, so one that's still going at dawn is that person's call for the next night, and is in the next paper.
- Listening to an idle person makes them call at once, except from the hush until the paper, and that counts as their call for the night. Recordings never call, and offer nothing. A player isn't shown lamps while listening.
- A person in trouble always dials the same number. Once they're helped, they ring one of their friends instead.
- A person who turns a caller down hints at their talent, unless they've already helped someone in this town. The call takes as many steps either way.

### Friendships and credit
- A friendship forms whether or not anyone is listening, and either end of the call can be the one in need.
- New friends each take down the number that reaches the other as they hang up, which may not be the one that was dialed. They keep dialing it until a call goes astray, even to a busy tone, and then take down the number that's right as they hang up.
- If nobody has the credit for a number that a friend dials, the call is credited to whoever had it when the number was taken down, which for a booking is at dawn.
- An undoing can name the two contacts in either order, and only another swap comes between it and the swap that it undoes. It's announced and counted like any swap, and can be undone in turn. Two swaps that are undone in reverse order take the credit. A new town has no swap to undo.
- `try` refuses what `swap` refuses. The reply to either says whom each waiting booked call that it moves would then get.

### Bookings and midnight
- Bookings are drawn at random, nobody is in two, and there are fewer than three only when no other pair could be added. A booked number never changes, even if its caller learns a newer one. The booked call is made as well as the caller's ordinary one, and is like any other call to a friend. A broken booking is a complaint even if its call makes a friendship.
- Until midnight, `bookings` also shows where each friend is and how far off midnight is. With no booking waiting, it shows only the complaints.
- Everyone is told of the hush, of midnight and of another's `ready` that brings it nearer, even with lamps off. Someone who signs in during the hush is given the count in the last line of their welcome.
- `ready` is for one hush alone. It picks the first step by which every call to or from a booked caller will be over, and every call to or from a booked friend will be over before the booked call rings, three steps later. That's at most six steps away, however the bookings are wired, and the reply gives the count. A call that's still being dialed is allowed its full length, so if it gets the busy tone, another `ready` may bring midnight nearer. Any other call carries on through midnight.
- When the last trouble is mended, waiting bookings lapse without complaint, any hush ends, and no more are made.

### The notebook, the paper and a new town
- All players share one notebook. It has only what someone has overheard or read in a small ad, and leaves out what's settled. A clue counts as overheard if an operator was plugged in when it was said, even one who had fallen behind.
- After a midnight, the paper comes out in the step that the last call ends. It names each booking as kept or broken, and gives the total of complaints. Every paper lists the new bookings, and has small ads only while there are talents left to tell.
- Only the latest paper is kept. The souvenir edition has the last night's friendships, and its bookings if midnight has passed, and stays until someone types `again`.
- `again` works only once the town is finished. The new town has no friendships, bookings or complaints, and its layout is drawn at random, so someone may return to a home from an earlier town.

### Connections
- A name is 1 to 16 ASCII letters or digits, whatever their case, and anyone can use it once its player has left.
- There's room for 200 players. There's no limit for each address, so one client can hold every place.
- A connection is closed for a first line that isn't a name, five minutes without a free name (whatever else it sends), a line that's left half typed for five minutes, or a line of over 256 bytes.
- A player who stops reading misses news, and is told so. They're disconnected if nothing can be sent to them for a minute.
