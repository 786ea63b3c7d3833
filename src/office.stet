// The exchange office, which is the state that all connections share.
import shared_state { SharedState }
import ./town { Town }
import ./wiring { Swap }

pub shared port Shared = SharedState<Office>

pub type Office { pub readonly town: Town }

pub fn new(seed: u64) -> SharedState<Office> { shared_state.new(Office { town: Town(seed) }) }

pub fn Office.swap(edit self, swap: Swap) -> Text {
  @town.swap(swap)
  "You cross {swap}."
}
