import ./helpers { busy, goodbye, hello, scene }

import ./wiring { Swap }

test "the board shows who each number reaches now" {
  var town = Town(1)
  town.swap(Swap { at: :main, one: 1, other: 3 }, "Ann")
  town.swap(Swap { at: :district(2), one: 1, other: 2 }, "Ann")
  expect draw(town) == """
    1 Hillside  11 Orchard Rise   111 Vera     112 Hugo   113 Bram
                12 Windmill Way   121 Dot      122 Otto   123 Jasper
                13 Badger End     131 Nell     132 Ned    133 Rosa
    2 Old Town  21 Bell Yard      211 Silas    212 Pearl  213 Trains
                22 Market Row     221 Ezra     222 Amos   223 Kit
                23 Pudding Court  231 Weather  232 Odile  233 Wilf
    3 Harbor    31 Herring Quay   311 Felix    312 Mabel  313 Clock
                32 Rope Walk      321 Tilly    322 Greta  323 Cleo
                33 Gull Lane      331 Una      332 Ida    333 Lionel
    """
}

test "a lamp says once how a friend's call has gone" {
  expect lamp(scene(:bram, :chat(:odile), :person(:odile), hello))
    == "* Bram the baker dials 123 for a chat with Odile."
  expect lamp(scene(:bram, :chat(:odile), :person(:hugo), hello))
    == "* Bram the baker dials 123 for Odile, but gets Hugo."
  expect lamp(scene(:bram, :chat(:odile), :person(:odile), busy))
    == "* Bram the baker dials 123 and gets the busy tone."
  expect lamp(scene(:bram, :chat(:odile), :person(:odile), goodbye)) is none
}
