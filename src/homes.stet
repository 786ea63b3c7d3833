// Who lives at the end of each line. Each town is laid out afresh, and then nobody moves.
must not panic

import random
import ./cast { Subscriber }
import ./wiring { Line, Number, Wiring }

// The subscribers are in order of district, street and house.
pub type Homes { subscribers: List<Subscriber> } where subscribers.size == 27
  // Everyone has one home, and no more.
  claim every subscriber: Subscriber { @subscribers.count_of(subscriber) == 1 }

pub fn Homes.shuffled(edit rng: random.Rng) -> Homes {
  var subscribers = copy cast.subscribers
  rng.shuffle(edit subscribers)
  Homes { subscribers }
}

pub fn Homes.subscriber_on(self, line: Line) -> Subscriber {
  @subscribers[line.district * 9 + line.street * 3 + line.house]
}

pub fn Homes.line_of(self, subscriber: Subscriber) -> Line {
  // This line leads to the subscriber, and no other line does.
  claim every line: Line { (@subscriber_on(line) == subscriber) == (line == result) }

  at = @subscribers.find(subscriber) else panic("every subscriber has a home")
  Line { district: at / 9, street: at / 3 % 3, house: at % 3 }
}

pub fn Homes.differs_everywhere_from(self, other: Homes) -> Bool {
  claim if result {
    every line: Line { @subscriber_on(line) != other.subscriber_on(line) }
  }

  for at, subscriber in @subscribers {
    if other.subscribers[at] == subscriber { return false }
  }

  true
}

// In any town and any wiring, one number reaches each subscriber, and no other number does.
pub proof fn one_number_reaches_each_subscriber(
  homes: Homes,
  wiring: Wiring,
  subscriber: Subscriber,
  number: Number,
) {
  claim (homes.subscriber_on(wiring.route(number)) == subscriber)
    == (number == wiring.number_of(homes.line_of(subscriber)))
}
