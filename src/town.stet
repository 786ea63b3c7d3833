// The town: its people, and the exchange that joins them.
import random
import ./cast { Subscriber }
import ./homes { Homes }
import ./wiring { Number, Swap, Wiring }

pub type Town { pub readonly wiring: Wiring = Wiring.straight(), homes: Homes }

// The same seed gives the same town.
pub fn Town.new(seed: u64) -> Town {
  var rng = random.new(seed)
  Town { homes: Homes.shuffled(edit rng) }
}

pub fn Town.reached_by(self, number: Number) -> Subscriber {
  @homes.subscriber_on(@wiring.route(number))
}

pub fn Town.swap(edit self, swap: Swap) { @wiring.swap(swap) }
