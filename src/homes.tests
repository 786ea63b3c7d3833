test "every subscriber has a line of their own" (seed: u32) {
  var rng = random.new(seed)
  homes = Homes.shuffled(edit rng)
  for subscriber in cast.subscribers {
    expect homes.subscriber_on(homes.line_of(subscriber)) == subscriber
  }
}
