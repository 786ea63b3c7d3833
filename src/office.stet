// The exchange office, which is the state that all connections share.
import shared_state { SharedState }
import ./streets
import ./wiring { Number, Swap, Wiring }

pub shared port Shared = SharedState<Office>

pub type Office { wiring: Wiring = Wiring.straight() }

pub fn new() -> SharedState<Office> { shared_state.new(Office {}) }

pub fn Office.trace(self, number: Number) -> Text {
  line = @wiring.route(number)
  "{number} goes through {streets.district_name(line.district)} to {streets.address(line)}."
}

pub fn Office.swap(edit self, swap: Swap) -> Text {
  @wiring.swap(swap)
  "You cross {swap}."
}
