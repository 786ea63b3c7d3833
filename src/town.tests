// ## Helpers, which the tests in town/ use too

fn Town.step_until(edit self, is_awaited: fn(Event) -> Bool) {
  while not @step().any(is_awaited) {}
}

// Returns each call that's dialed from now until the morning.
fn Town.calls_until_morning(edit self) -> List<Scene> {
  var dialed = List<Scene>()
  loop {
    for event in @step() {
      if event is :morning(_) { return dialed }
      if event is :call(scene) and scene.stage is :lifted { dialed.push(scene) }
    }
  }
}

// Has an idle person make their call, and returns its last moment.
fn Town.finish_call(edit self, caller: Person) -> Scene {
  _ = @start_call(caller)
  loop {
    for event in @step() {
      if event is :call(scene) and scene.caller == caller and scene.stage.is_last() { return scene }
    }
  }
}

// ## A new town

test "each new town is laid out afresh" {
  var first = Town(1), second = first.successor()
  expect second.homes != first.homes and second.successor().homes != second.homes
}

test "nobody lives where they did in the town before" (seed: u64) {
  var town = Town(seed)
  for _ in 0..3 {
    next = town.successor()
    for subscriber in cast.subscribers {
      expect next.homes.line_of(subscriber) != town.homes.line_of(subscriber)
    }

    town = next
  }
}

test "anyone can move to any other home, and no two new layouts are alike" {
  var town = Town(1)
  layouts = List.filled_by(500, _ => town.successor().homes)
  for subscriber in cast.subscribers {
    expect Set.of(layouts.map(layout => layout.line_of(subscriber))).size == 26
  }

  expect layouts.all(layout => layouts.count(other => other == layout) == 1)
}
