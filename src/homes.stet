// Who lives at the end of each line. Each town is laid out afresh, and then nobody moves.
import random
import ./cast { Subscriber }
import ./wiring { Line }

// The subscribers are in order of district, street and house.
pub type Homes { subscribers: List<Subscriber> } where subscribers.size == 27

pub fn Homes.shuffled(edit rng: random.Rng) -> Homes {
  var subscribers = copy cast.subscribers
  rng.shuffle(edit subscribers)
  Homes { subscribers }
}

pub fn Homes.subscriber_on(self, line: Line) -> Subscriber {
  @subscribers[line.district * 9 + line.street * 3 + line.house]
}

pub fn Homes.line_of(self, subscriber: Subscriber) -> Line {
  at = @subscribers.find(subscriber) else panic("every subscriber has a home")
  Line { district: at / 9, street: at / 3 % 3, house: at % 3 }
}
