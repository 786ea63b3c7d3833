// What a new player is told.

pub const welcome = """
  Everyone in town keeps ringing the wrong person about their troubles, and
  everyone has a talent that somebody needs. You can't change what they dial,
  but you can change where it goes.

  Try these:  listen bram   paper   notes   board   help
  """

pub const help = """
  listen NAME   hear the call on that line (if it's idle, they'll make one)
  notes         the needs and talents that any operator has overheard
  board         who each number reaches now
  trace NUMBER  follow one number through the switches
  swap A B      cross two contacts of one switch
  try A B       see what that swap would do, without making it
  bookings      the calls that are booked for midnight, and where they'd go now
  paper         read the latest Muddlecombe Bugle
  friends       the friendships so far
  quiet         turn off the lamps (*) that announce calls, or back on
  who           the operators on duty
  again         start a new town, once every trouble is mended
  quit

  The first digit picks a district, the second a street, and the third a house.
    swap 1 2      trades every 1-- with its 2--
    swap 21 23    trades every 21- with its 23-
    swap 211 213  trades just those two
  If someone dials 213, and the person that they need is at 132, fix one digit
  at a time: swap 1 2 (now at 232), swap 23 21 (at 212), swap 212 213.
  Then listen to the caller. A call that has begun keeps the old wiring.
  """
