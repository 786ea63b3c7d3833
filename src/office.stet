// The exchange office, which is the state that all connections share. It carries out the players'
// commands, and decides who is told what. The words are in replies.stet and announcements.stet.
import shared_state { SharedState, Tx, Visitor }
import ./announcements
import ./board
import ./cast { Subscriber }
import ./commands { Command }
import ./exchange
import ./friendships { Friendship }
import ./guide
import ./newspaper { Edition, Report }
import ./notebook { Notebook }
import ./operators { Name, Operators }
import ./replies
import ./script { Passage }
import ./town { Scene, Town }
import ./wiring { Swap }

pub shared port Shared = SharedState<Office>

pub type Office {
  town: Town,
  notebook: Notebook = Notebook(),
  report: Report = Report(),
  edition: Edition,  // the latest
  pub operators: Operators = Operators(),
}
  // The paper reports only friendships that this town has.
  claim every pair in @report.friendships { @town.friendships.all.has(pair) }
  // A finished town has no hush, so starting over can't end one.
  claim if @town.is_happy() { @town.hour is not :hush(_) }

  // In the hush, only a step of the clock and the `ready` command change how far off midnight is.
  // `run` is left out because it carries out every command, and it makes this claim of all the
  // others itself.
  claim every method except [step, run, ready] {
    if old @town.hour is :hush(_) { @town.hour == old @town.hour }
  }

fn Office.visit_tables(edit self, edit visitor: Visitor) { @operators.visit_tables(edit visitor) }

pub fn new(seed: u64) -> SharedState<Office> {
  town = Town(seed)
  shared_state.new(Office { town, edition: newspaper.first_edition(town) }, Office.visit_tables)
}

// Returns false if the name is in use.
pub fn Office.join(edit self, edit tx: Tx, name: Name) -> Bool {
  if not @operators.add(name) { return false }
  @operators.tell_others(edit tx, name, announcements.arrival(name))
  @operators.reply(name, replies.welcome(name, @town))
  if @town.hour is :hush(steps_left) {
    @operators.reply(name, announcements.hush_warning(steps_left))
  }

  true
}

pub fn Office.leave(edit self, edit tx: Tx, name: Name) {
  @operators.remove(name)
  @operators.tell_others(edit tx, name, announcements.departure(name))
}

pub fn Office.run(edit self, edit tx: Tx, name: Name, command: Command) {
  // A try changes nothing in the game, and nor does a ready outside the hush.
  claim if command is :try_swap(_) or (command is :ready and old @town.hour is not :hush(_)) {
    identical(self, Office { ..old self, operators: @operators })
  }

  // In the hush, a ready never puts midnight off, or leaves it more than a whole call away.
  claim if command is :ready and old @town.hour is :hush(before) {
    @town.hour is :hush(after) and after <= min(before, exchange.longest_call)
  }

  // No other command changes how far off it is.
  claim if command is not :ready and old @town.hour is :hush(_) { @town.hour == old @town.hour }

  reply: Text = match command {
    :listen(subscriber) => @listen(name, subscriber)
    :notes => @notebook.page(@town)
    :friends => replies.friends(@town)
    :bookings => replies.bookings(@town)
    :paper => @read_paper()
    :board => board.draw(@town)
    :trace(number) => board.trace(@town, number)
    :swap(swap) => @swap(edit tx, name, swap)
    :try_swap(swap) => @try_swap(name, swap)
    :ready => @ready(edit tx, name)
    :again => @start_over(edit tx, name)
    :quiet => replies.lamps(are_off: @operators.toggle_quiet(name))
    :who => replies.on_duty(@operators.names())
    :help => guide.help
    :quit => replies.goodbye(name)
  }

  @operators.reply(name, reply)
}

fn Office.listen(edit self, name: Name, subscriber: Subscriber) -> Text {
  scene = @town.plug_in(subscriber) else return replies.no_call(subscriber)
  @operators.plug_in(name, scene.caller)
  script.so_far(scene).map(passage => @overhear(passage)).join("\n")
}

// Only what an operator has heard goes in the notebook.
fn Office.overhear(edit self, passage: Passage) -> Text {
  if passage.clue is some(clue) { @notebook.add(clue) }
  passage.text
}

fn Office.read_paper(edit self) -> Text {
  for person in @edition.advertisers { @notebook.add(:offer(person)) }
  @edition.text
}

fn Office.swap(edit self, edit tx: Tx, name: Name, swap: Swap) -> Text {
  before = copy @town
  @town.swap(swap, name)
  @report.note_swap()
  @operators.tell_others(edit tx, name, announcements.swap(name, swap))
  replies.swap(swap, before, @town, @notebook.open_needs(@town), :made)
}

// Makes the swap in a copy of the town, which is then thrown away.
fn Office.try_swap(self, name: Name, swap: Swap) -> Text {
  claim before replies.swap(_, from, to, _, _) {
    identical(from, @town) and town.is_swapped(from, to, swap)
  }

  var after = @town
  after.swap(swap, name)
  replies.swap(swap, @town, after, @notebook.open_needs(after), :tried)
}

fn Office.ready(edit self, edit tx: Tx, name: Name) -> Text {
  before = @town.hour
  @town.cut_hush_short()
  :hush(steps_left) = @town.hour else return replies.no_hush
  if @town.hour != before {
    @operators.tell_others(edit tx, name, announcements.ready(name, steps_left))
  }

  replies.ready(steps_left)
}

fn Office.start_over(edit self, edit tx: Tx, name: Name) -> Text {
  claim if (old @town).is_happy() { town.has_everyone_moved(old @town, @town) }

  if not @town.is_happy() { return replies.unfinished(@town) }
  for listener in @operators.names() { @operators.unplug(listener) }
  @town = @town.successor()
  @notebook = Notebook()
  @report = Report()
  @operators.tell_others(edit tx, name, announcements.new_town(name))
  @publish(edit tx, newspaper.first_edition(@town))
  replies.new_town
}

// The town stands still while nobody is on duty, so that nobody misses anything.
pub fn Office.step(edit self, edit tx: Tx) {
  if @operators.is_empty() { return }
  events = @town.step()
  for event in events {
    invariant every pair: Friendship {
      not events.has(:friendship(pair)) or @town.friendships.all.has(pair)
    }

    match event {
      :call(scene) => {
        @report.note_call(scene)
        @show_call(edit tx, scene)
      }
      :friendship(pair) => {
        @report.note_friendship(pair)
        @operators.tell_all(edit tx, announcements.friendship(@town, pair))
      }
      :happy_ending => @publish(edit tx, @report.to_last_edition(@town))
      :hush => @operators.tell_all(edit tx, announcements.hush())
      :midnight(outcomes) => {
        @report.note_midnight(outcomes)
        @operators.tell_all(edit tx, announcements.midnight(@town, outcomes))
      }
      :morning(night) => {
        if @town.is_happy() { continue }  // The souvenir edition stays on the desk.
        advertisers = @notebook.best_leads(@town, @report.ads_earned())
        @publish(edit tx, @report.to_edition(@town, night, advertisers))
        @report = Report()
      }
    }
  }
}

fn Office.publish(edit self, edit tx: Tx, take edition: Edition) {
  @operators.tell_all(edit tx, announcements.paper(edition.headline))
  @edition = edition
}

fn Office.show_call(edit self, edit tx: Tx, scene: Scene) {
  if board.lamp(scene) is some(lamp) {
    for name in @operators.watching_lamps() { @operators.tell(edit tx, name, lamp) }
  }

  passage = script.latest(scene)
  for name in @operators.listening_to(scene.caller) {
    @operators.tell(edit tx, name, @overhear(passage))
    if scene.stage.is_last() { @operators.unplug(name) }
  }
}
