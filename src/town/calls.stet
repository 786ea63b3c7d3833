// A call, from the lifted receiver to the click, and the friendship that may come of it.
part of town

// Why someone is calling: about their trouble, or to chat with a friend.
pub type Errand = trouble | chat(friend: Person)

// The parts of a call that the exchange doesn't know.
data Ticket { errand: Errand, credit_when_dialed: Text? }

// A call at one moment, in terms of the people on it.
pub data Scene {
  caller: Person,
  errand: Errand,
  number: Number,
  stage: Stage,
  line: Line,                 // where the call is going
  answerer: Subscriber,       // who lives there
  has_answerer_helped: Bool,  // whether the answerer's talent has already mended a trouble
  friendship: Friendship?,    // what comes of it, if they talk
  credit_when_dialed: Text?,  // the operator to credit for that friendship
}

pub fn Scene.intended(self) -> Subscriber {
  match @errand {
    :trouble => cast.usually_rings(@caller)
    :chat(friend) => :person(friend)
  }
}

pub fn Scene.is_astray(self) -> Bool { @answerer != @intended() }

fn Town.scene_of(self, call: Call) -> Scene {
  proved require has_ticket(call, @homes, @tickets, @friendships)

  caller = @homes.subscriber_on(call.caller).as_person() else panic("recordings make no calls")
  ticket = @tickets.get(caller) else panic("every call has a ticket")
  line = call.wiring.route(call.number)
  answerer = @homes.subscriber_on(line)
  Scene {
    caller,
    errand: ticket.errand,
    credit_when_dialed: ticket.credit_when_dialed,
    number: call.number,
    stage: call.stage,
    line,
    answerer,
    has_answerer_helped: answerer is :person(person) and @friendships.has_helped(person),
    friendship: if answerer is :person(other) {
      @friendships.possible(caller, other)
    } else {
      none
    },
  }
}

// The caller is a person with a ticket, and it names an operator if the call can make a friendship.
spec fn has_ticket(
  call: Call,
  homes: Homes,
  tickets: Map<Person, Ticket>,
  friendships: Friendships,
) -> Bool {
  :person(caller) = homes.subscriber_on(call.caller) else return false
  ticket = tickets.get(caller) else return false
  :person(answerer) = homes.subscriber_on(call.wiring.route(call.number)) else return true
  ticket.credit_when_dialed is not none or friendships.possible(caller, answerer) is none
}

// ## Dialing

fn Town.call_with(self, subscriber: Subscriber) -> Scene? {
  @scene_of(try @exchange.call_on(@homes.line_of(subscriber)))
}

// Returns the call that's on a subscriber's line. If there's none, the click of the operator's plug
// reminds a person to make theirs, so that players needn't wait for it. From the hush until the
// morning, they keep the line free instead.
pub fn Town.plug_in(edit self, subscriber: Subscriber) -> Scene? {
  // It's that subscriber's call, and in the evening only a recording can be without one.
  claim if result is some(scene) {
    subscriber == :person(scene.caller)
      or (scene.answerer == subscriber and scene.stage is :talking(_, _))
  }

  claim if subscriber is :person(_) and old @hour is :evening { result is not none }
  claim if result is some(scene) { exchange.is_on_the_way(scene.stage, scene.line) }

  // From the hush until the morning, it starts no call.
  claim if old @hour is not :evening { @exchange.calls == old @exchange.calls }

  // The call is really in the exchange, and isn't over.
  claim if result is some(scene) {
    not scene.stage.is_last() and is_up_to_date(:call(scene), @exchange.calls, @homes)
  }

  if @call_with(subscriber) is some(scene) { return scene }
  if @hour is not :evening { return none }
  @start_call(try subscriber.as_person())
}

fn Town.start_call(edit self, caller: Person) -> Scene {
  proved require not @exchange.calls.any(call => call.holds(@homes.line_of(:person(caller))))
  proved require @hour is :evening

  // The call is for whoever the number reaches now.
  claim result.caller == caller and result.answerer == (old self).reached_by(result.number)

  match @choose_errand(caller) {
    :trouble => {
      number = @usual_number(caller)
      ticket = Ticket { errand: :trouble, credit_when_dialed: @credits.for_number(number) }
      @dial(caller, number, ticket)
    }
    :chat(friend) => {
      jotting = @jottings.get((caller, friend)) else panic("friends trade numbers")
      @dial(caller, jotting.number, @ticket_to_chat(friend, jotting))
    }
  }
}

fn Town.ticket_to_chat(self, friend: Person, jotting: Jotting) -> Ticket {
  Ticket { errand: :chat(friend), credit_when_dialed: @credits.for_jotting(jotting) }
}

// A trouble comes first. Once it's over, a person has time for their friends.
fn Town.choose_errand(edit self, caller: Person) -> Errand {
  claim (result is :trouble) == (@friendships.helper_of(caller) is none)
  claim if result is :chat(friend) { @friendships.are_friends(caller, friend) }
  claim identical(self, Town { ..old self, rng: @rng })

  if @friendships.helper_of(caller) is none { return :trouble }
  :chat(@rng.choice(@friendships.friends_of(caller)) else panic("a helper is a friend"))
}

// Every call begins here, whether it's an ordinary one or a booked one.
fn Town.dial(edit self, caller: Person, number: Number, take ticket: Ticket) -> Scene {
  proved require not @exchange.calls.any(call => call.holds(@homes.line_of(:person(caller))))
  proved require @hour is not :hush(_)

  // At midnight, no booked friend is dialing, and no two booked calls are for the same number.
  proved require if @hour is :after_midnight {
    (every booking in @bookings { booking.friend != caller }) and every call in @exchange.calls {
      clears_in_time(call, 0, @bookings, @homes)
        or (call.wiring == @exchange.wiring
          and call.number != number
          and every booking in @bookings {
            @homes.subscriber_on(call.caller) != :person(booking.friend)
          })
    }
  }

  proved require if ticket.errand is :chat(friend) { @friendships.are_friends(caller, friend) }

  // A call with no credit goes where it was meant to, so it can't make a friendship.
  proved require if ticket.credit_when_dialed is none {
    @reached_by(number) == match ticket.errand {
      :trouble => cast.usually_rings(caller)
      :chat(friend) => :person(friend)
    }
  }

  claim result.caller == caller and result.number == number and result.stage is :lifted
  claim result.answerer == (old self).reached_by(number)

  prove if ticket.credit_when_dialed is none and @reached_by(number) is :person(answerer) {
    @friendships.possible(caller, answerer) is none
  }

  prove every other in @exchange.calls { @homes.subscriber_on(other.caller) != :person(caller) }

  call =
    @exchange.dial(@homes.line_of(:person(caller)), number) else panic("the caller's line is free")
  @tickets[caller] = ticket
  @scene_of(call)
}

// ## Talking and hanging up

// Moves every call on by a step, and makes the friendships that come of those that end.
fn Town.move_calls(edit self) -> List<Event> {
  claim shows_every_call_moving_on(old self, self, result)
  claim makes_just_the_due_friendships(old self, self, result)

  // The rest is left to the clock.
  claim @hour == old @hour and @bookings == old @bookings
  claim @complaints == old @complaints and @night == old @night
  claim every event in result { event is not :morning(_) | :midnight(_) }
  claim if @hour is :hush(steps_left) { @is_clear_after(steps_left - 1) }
  claim if old @hour is :after_midnight {
    every event in result { not finds_friend_busy(event, @bookings) }
  }

  var events = List<Event>()
  calls = @exchange.step()
  for at, call in calls {
    invariant @homes == old @homes and @exchange.wiring == old @exchange.wiring
    invariant every done in 0..at {
      any event in events { moves_on(event, (old @exchange.calls)[done], @homes) }
    }

    invariant every pair: Friendship {
      events.has(:friendship(pair))
        == (@friendships.all.has(pair) and not (old @friendships.all).has(pair))
    }

    invariant every pair in @friendships.all {
      (old @friendships.all).has(pair)
        or any earlier in old @exchange.calls { is_made_by(pair, earlier, @homes) }
    }

    invariant every each in calls { has_ticket(each, @homes, @tickets, @friendships) }

    scene = @scene_of(call)
    events.push(:call(scene))
    if scene.stage.is_last() and @hang_up(scene) is some(pair) {
      events.push(:friendship(pair))
      if @is_happy() { events.push(:happy_ending) }
    }
  }

  events
}

// Returns the friendship that the call has made.
fn Town.hang_up(edit self, scene: Scene) -> Friendship? {
  proved require if scene.answerer is :person(answerer) and scene.credit_when_dialed is none {
    @friendships.possible(scene.caller, answerer) is none
  }

  // Nobody makes a friend through a busy tone.
  claim if scene.stage is not :talking(_, _) { @friendships.all == old @friendships.all }

  // Two people who have talked become friends if they can.
  claim if scene.stage is :talking(_, _) and scene.answerer is :person(answerer) {
    result == (old @friendships).possible(scene.caller, answerer)
      and are_needs_met(scene.caller, answerer, @friendships)
  } else {
    result is none
  }

  claim @friendships.all
    == if result is some(pair) { old @friendships.all + [pair] } else { old @friendships.all }

  @yet_to_call.retain(person => person != scene.caller)

  // Someone who misses a friend finds out the new number, so no swap parts them for good.
  if scene.errand is :chat(friend) and scene.is_astray() { @learn_number(scene.caller, friend) }

  if scene.stage is not :talking(_, _) { return none }
  answerer = try scene.answerer.as_person()

  // The credit and the numbers come first, so that no friendship is ever without them.
  pair = try @friendships.possible(scene.caller, answerer)
  operator = scene.credit_when_dialed else panic("only a swap sends a call to someone new")
  @credits.award(pair, operator)
  @learn_number(pair.needer, pair.helper)
  @learn_number(pair.helper, pair.needer)
  @friendships.meet(scene.caller, answerer)
}

// ## What a step does to calls and friendships

spec fn shows_every_call_moving_on(before: Town, after: Town, events: [Event]) -> Bool {
  (every event in events { is_up_to_date(event, after.exchange.calls, after.homes) })
    and every call in before.exchange.calls {
      any event in events { moves_on(event, call, after.homes) }
    }
}

// The event shows the call one step later, going where its own copy of the wiring leads.
spec fn moves_on(event: Event, call: Call, homes: Homes) -> Bool {
  event is :call(scene)
    and homes.subscriber_on(call.caller) == :person(scene.caller)
    and scene.number == call.number
    and scene.answerer == homes.subscriber_on(call.wiring.route(call.number))
    and exchange.follows(scene.stage, call.stage)
}

// A call that's shown, and isn't over, is still in the exchange at just that stage.
spec fn is_up_to_date(event: Event, calls: [Call], homes: Homes) -> Bool {
  :call(scene) = event else return true
  scene.stage.is_last() or any call in calls {
    homes.subscriber_on(call.caller) == :person(scene.caller)
      and call.stage == scene.stage
      and homes.subscriber_on(call.wiring.route(call.number)) == scene.answerer
  }
}

// Calls may have been dialed, but none has moved on or made a friendship.
spec fn only_begins_calls(before: Town, after: Town, events: [Event]) -> Bool {
  after.friendships == before.friendships
    and before.exchange.calls.is_prefix_of(after.exchange.calls)
    and every event in events {
      is_up_to_date(event, after.exchange.calls, after.homes)
        and event is not :friendship(_)
        and (if event is :call(scene) { scene.stage is :lifted })
    }
}

spec fn makes_just_the_due_friendships(before: Town, after: Town, events: [Event]) -> Bool {
  // New friends are the two ends of a conversation that has just finished.
  have_talked = every pair in after.friendships.all {
    before.friendships.all.has(pair)
      or any call in before.exchange.calls { is_made_by(pair, call, after.homes) }
  }

  // Whenever a conversation finishes, a need that one end can meet for the other is met.
  none_is_missed = every call in before.exchange.calls {
    has_met_needs(call, after.homes, after.friendships)
  }

  // Friendships never end, and just the new ones are announced.
  none_ends = before.friendships.all.is_prefix_of(after.friendships.all)
  are_announced = every pair: Friendship {
    events.has(:friendship(pair))
      == (after.friendships.all.has(pair) and not before.friendships.all.has(pair))
  }

  have_talked and none_is_missed and none_ends and are_announced
}

// The call has got through, and the next step is its last remark. Returns the people at its ends.
spec fn last_words_between(call: Call, homes: Homes) -> (Person, Person)? {
  :talking(callee, remark) = call.stage else return none
  :person(caller) = homes.subscriber_on(call.caller) else return none
  :person(answerer) = homes.subscriber_on(callee) else return none
  if remark + 1 == exchange.last_remark { (caller, answerer) } else { none }
}

spec fn is_made_by(pair: Friendship, call: Call, homes: Homes) -> Bool {
  ends = last_words_between(call, homes)
  ends == (pair.needer, pair.helper) or ends == (pair.helper, pair.needer)
}

spec fn has_met_needs(call: Call, homes: Homes, friendships: Friendships) -> Bool {
  (caller, answerer) = last_words_between(call, homes) else return true
  are_needs_met(caller, answerer, friendships)
}

spec fn are_needs_met(caller: Person, answerer: Person, friendships: Friendships) -> Bool {
  (answerer.offers != caller.needs or friendships.all.any(pair => pair.needer == caller))
    and (caller.offers != answerer.needs or friendships.all.any(pair => pair.needer == answerer))
}
