// The Muddlecombe Bugle, which comes out each morning with the results of the night's calls.
import unicode/wrapping
import ./bookings { Booking, Outcome }
import ./cast { Person }
import ./friendships { Friendship }
import ./stories
import ./totals
import ./town { Scene, Town }

const page_width = 72
const max_mishaps = 3

// Each advertiser's small ad gives away what they offer.
pub data Edition { headline: Text, text: Text, advertisers: List<Person> }

// What a reporter has gathered since the last edition.
pub type Report {
  calls: Int = 0,
  calls_astray: Int = 0,
  busy_tones: Int = 0,
  swaps: Int = 0,
  pub readonly friendships: List<Friendship> = [],
  mishaps: Map<Person, Scene> = Map(),  // each caller's latest
  chats: Set<Person> = Set(),           // who got through to a friend
  outcomes: List<Outcome> = [],         // of the night's bookings
}

pub fn Report.new() -> Report { Report {} }

pub fn Report.note_swap(edit self) { @swaps += 1 }

pub fn Report.note_friendship(edit self, pair: Friendship) { @friendships.push(pair) }

pub fn Report.note_midnight(edit self, take outcomes: List<Outcome>) { @outcomes = outcomes }

pub fn Report.ads_earned(self) -> Size { 1 + @outcomes.count(outcome => outcome.is_kept) }

// A call is news once it has ended.
pub fn Report.note_call(edit self, scene: Scene) {
  if not scene.stage.is_last() { return }
  @calls += 1
  if scene.stage is :busy(_) {
    @busy_tones += 1
    if scene.answerer == :person(scene.caller) { @mishaps[scene.caller] = scene }
  } else if scene.is_astray() {
    @calls_astray += 1
    if scene.friendship is none { @mishaps[scene.caller] = scene }
  } else if scene.errand is :chat(_) {
    @chats.add(scene.caller)
  }
}

// This is on the desk when a town begins. It points to an easy first friendship.
pub fn first_edition(town: Town) -> Edition {
  story = "Every night, {Person.all.size} of our neighbors pick up the telephone and ring entirely "
    + "the wrong person. Bram the baker is believed to have rung the weather line 400 nights "
    + "running. The Exchange reminds its new operators that on no account are they to listen in, "
    + "or to cross the wires."
  print(town, "Welcome edition", "TOWN STILL DIALING WRONG NUMBERS", [story], [:odile])
}

// No morning edition follows this one, so it has the news that's still to be reported.
pub fn Report.to_last_edition(self, town: Town) -> Edition {
  proved require every pair in @friendships { town.friendships.all.has(pair) }

  story = "For the first time on record, every trouble in Muddlecombe is mended. "
    + "Each of us has been helped by one neighbor and has helped another, and the Bugle's "
    + "inquiries show that this joins the whole town in a single ring. It took "
    + "{town.swaps_made.with_noun("swap", "swaps")}. The Exchange apologizes for any convenience."

  var tally = Map<Text, Int>()
  for pair in town.friendships.all { tally.increment(town.credit_for(pair)) }
  honors =
    tally.entry_list().sorted_by(entry => -entry.value).map(entry => "{entry.key} ({entry.value})")
  thanks = "WITH THANKS to the worst operators that a town ever had: {honors.join(", ")}."
  notice = "NOTICE. To start over, with everyone in new homes, type: again"

  var articles: List<Text> = [story]
  for pair in @friendships {
    articles.push("{headline_of(pair)}. {friendship_story(town, pair)}")
  }

  if not @outcomes.is_empty() { articles.push(@midnight_story()) }
  inspection =
    "THE INSPECTOR CALLS. {totals.complaints(town)} The service was {verdict(town.complaints)}."
  articles.extend([inspection, thanks, notice])
  print(town, "Souvenir edition", "NO SUCH THING AS A WRONG NUMBER", articles, [])
}

table verdict(complaints: Int) -> Str {
  0     => "spotless"
  1..=5 => "satisfactory"
  else  => "a disgrace"
}

pub fn Report.to_edition(self, town: Town, night: Int, advertisers: [Person]) -> Edition {
  proved require every pair in @friendships { town.friendships.all.has(pair) }

  var articles = List<Text>()
  for at, pair in @friendships {
    subhead: Text = if at == 0 { "" } else { "{headline_of(pair)}. " }
    articles.push(subhead + friendship_story(town, pair))
  }

  if not @mishaps.is_empty() {
    articles.push(
      "CROSSED LINES. " + @mishaps.values().last_items(max_mishaps).map(mishap_story).join(" ")
    )
  }

  if not @chats.is_empty() {
    names = @chats.map(person => "{person}").sorted().join(", ")
    articles.push("SOCIETY. Heard laughing on the telephone with friends: {names}.")
  }

  if not @outcomes.is_empty() {
    articles.push("{@midnight_story()} {totals.complaints(town)}")
  }

  articles.push(@figures())

  waiting = town.waiting_bookings()
  if not waiting.is_empty() {
    articles.push("BOOKED FOR MIDNIGHT. {waiting.map(describe).join("; ")}.")
  }

  print(town, "The morning after night {night}", @headline(), articles, advertisers)
}

fn Report.headline(self) -> Text {
  if @friendships.first() is some(pair) { return headline_of(pair) }
  if not @mishaps.is_empty() { return "WIRES CROSSED; TOWN BAFFLED" }
  if not @chats.is_empty() { return "FRIENDS TALK LATE INTO NIGHT" }
  "NOTHING HAPPENS, AGAIN"
}

fn headline_of(pair: Friendship) -> Text { stories.about(pair.needer.needs).headline }

fn friendship_story(town: Town, pair: Friendship) -> Text {
  proved require town.friendships.all.has(pair)

  story = stories.about(pair.needer.needs)
  "{pair.needer.title()}, who wanted {story.wanted}, was connected in error with "
    + "{pair.helper.title()}, who {story.talent}. They are now firm friends. "
    + "Operator {town.credit_for(pair)} denies everything."
}

fn mishap_story(scene: Scene) -> Text {
  (caller, answerer) = (scene.caller, scene.answerer.title())
  if scene.answerer == :person(caller) {
    return "{caller} rang {caller}, who was on the telephone at the time."
  }

  match scene.errand {
    :trouble => "{caller} asked {answerer} for {stories.about(caller.needs).wanted}."
    :chat(friend) => "{caller} had news for {friend}, and {answerer} got it."
  }
}

fn describe(booking: Booking) -> Text {
  "{booking.caller} to {booking.friend} at {booking.number()}"
}

fn Report.midnight_story(self) -> Text {
  sentences: List<Text> = @outcomes.map(outcome => {
    "{describe(outcome.booking)} was {if outcome.is_kept { "kept" } else { "broken" }}."
  })

  "LAST NIGHT'S BOOKINGS. {sentences.join(" ")}"
}

fn Report.figures(self) -> Text {
  "AT THE EXCHANGE. Of {@calls.with_noun("call", "calls")}, {@calls_astray} went astray and "
    + "{@busy_tones} got the busy tone. Engineers found "
    + "{@swaps.with_noun("swap", "swaps")} in the wiring, and blame mice."
}

fn small_ad(person: Person) -> Text {
  "SMALL ADS. {person.title()} {stories.about(person.offers).talent}. Nobody ever asks."
}

fn print(town: Town, date: Str, headline: Str, articles: [Text], advertisers: [Person]) -> Edition {
  rule = "=".repeat(page_width)
  var rows: List<Text> = [
    rule,
    centered("THE MUDDLECOMBE BUGLE"),
    centered(date),
    rule,
    centered(headline),
  ]
  var paragraphs = copy articles
  for person in advertisers { paragraphs.push(small_ad(person)) }
  for paragraph in paragraphs {
    rows.push("")
    rows.append(wrapping.at_spaces(paragraph, F64(page_width), word => F64(word.size)))
  }

  rows.extend(["", centered(totals.progress(town)), rule])
  Edition { headline, text: rows.join("\n"), advertisers }
}

fn centered(text: Str) -> Text { text.pad_start((page_width + text.size) / 2) }
