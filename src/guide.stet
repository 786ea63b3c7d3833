// What a new player is told.

pub const welcome = """
  Everyone in town keeps ringing the wrong person about their troubles, and
  everyone has a talent that somebody needs. You can't change what they dial,
  but you can change where it goes.

  Try these:  listen bram   paper   notes   board   help
  """

pub const help = """
  listen NAME   hear the call on that line (if it's idle, they'll make one)
  notes         the needs and talents that any operator has overheard
  board         who each number reaches now
  trace NUMBER  follow one number through the switches
  swap A B      cross two contacts of one switch
  try A B       see what that swap would do, without making it
  bookings      the calls that are booked for midnight, and where they'd go now
  ready         cut the hush short, and bring midnight to the next step
  paper         read the latest Muddlecombe Bugle
  friends       the friendships so far
  quiet         turn off the lamps (*) that announce calls, or back on
  who           the operators on duty
  again         start a new town, once every trouble is mended
  quit

  The first digit picks a district, the second a street, and the third a house.
    swap 1 2      trades every 1-- with its 2--
    swap 21 23    trades every 21- with its 23-
    swap 211 213  trades just those two
  If someone dials 213, and the person that they need is at 132, fix one digit
  at a time: swap 1 2 (now at 232), swap 23 21 (at 212), swap 212 213.
  Then listen to the caller. A call that has begun keeps the old wiring.

  Each dawn, up to three people who have been helped book a call to their
  helper, at the number that reaches them then. Once everyone has made their
  call that night, a hush falls, and nobody begins another until the paper.
  Midnight comes 20 steps into the hush, and the booked calls are dialed.
  A booking is kept if its number leads to the friend at that moment, and earns
  the paper one more small ad. Otherwise it's a complaint. When the last
  trouble is mended, waiting bookings lapse, and the inspector finds the service
  spotless (no complaints), satisfactory (1 to 5) or a disgrace (more).

  One operator's ready is enough, even if a booking is wrongly wired, and it
  can't be taken back. Swaps still count until midnight. It may be a few steps
  off, if someone in a booking has to finish an ordinary call first.
  """
