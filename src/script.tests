import ./helpers { connect, helper_for, unwrapped }
import ./town { Errand, Town }

fn transcript(
  caller: Person,
  errand: Errand,
  answerer: Subscriber,
  friendship: Friendship?,
) -> Text {
  scene = helpers.scene(caller, errand, answerer, helpers.goodbye, friendship)
  so_far(scene).map(passage => passage.text).join("\n")
}

test "friends talk about what brought them together, whichever of them rings" {
  (caller, friend) = each((Person.lionel, Person.wilf), (Person.wilf, Person.lionel))
  expect transcript(caller, :chat(friend), :person(friend), none).contains("""
      Lionel:  Oom. Oom. Oom?
      Wilf:    Pah! Pah! Oh, that's the stuff. From the top.
    """)
}

test "when it's the answerer who is in need, the caller comes to the rescue" {
  heard =
    transcript(:bram, :chat(:odile), :person(:ida), Friendship { needer: :ida, helper: :bram })
  expect heard.contains("Bram:    You're not Odile!")
  expect heard.contains("Ida:     You think that you've got troubles?\n           Something small")
  expect heard.contains("Bram:    You want Crumpet.")
}

test "every wrong number fits a terminal" {
  for caller in Person.all {
    for answerer in cast.subscribers {
      heard = transcript(caller, :trouble, answerer, none)
      expect heard.is_ascii() and heard.lines().all(row => row.size < 80)
    }
  }
}

test "nobody answers a call that gets the busy tone" {
  heard = so_far(helpers.scene(:bram, :trouble, :person(:odile), helpers.busy))
  expect heard.size == 4 and heard.all(passage => passage.clue is none)
  expect heard[3].text == "  3 ... busy. The line to Odile the lighthouse keeper is in use."
}

// Whose hints are in these passages.
fn hinters_in(passages: [Passage]) -> List<Person> {
  heard = passages.map(passage => unwrapped(passage.text)).join(" ")
  hinters = Person.all.filter(person => heard.contains(stories.about(person.offers).aside))
  for person in Person.all {
    expect passages.any(passage => passage.clue == :offer(person)) == hinters.has(person)
  }

  hinters
}

// Checks each call for this many steps, as it's heard live, and by someone who plugs in late.
fn expect_true_hints(edit town: Town, edit have_helped: Set<Person>, steps: Int) {
  for _ in 0..steps {
    for event in town.step() {
      if event is :friendship(pair) { have_helped.add(pair.helper) }
      :call(scene) = event else continue
      :talking(_, remark) = scene.stage else continue
      is_turned_down = scene.friendship is none and (scene.errand is :trouble or scene.is_astray())
      due = Person.all.filter(person => {
        is_turned_down and scene.answerer == :person(person) and not have_helped.has(person)
      })

      expect hinters_in([latest(scene)]) == if remark == 2 { due } else { [] }
      if remark == 3 { expect hinters_in(so_far(scene)) == due }
    }
  }
}

type Steps = Int where 0 <= it <= 6

// Each of `calls` is sent to that answerer, or else to the caller's helper.
test "a hint is heard exactly when someone who has helped nobody turns a caller down" (
  seed: u64,
  calls: List<(Person, Person?, Steps)>,
) {
  var town = Town(seed), have_helped = Set<Person>()
  for (caller, answerer, steps) in calls {
    connect(edit town, town.usual_number(caller), answerer else helper_for(caller))
    _ = town.plug_in(:person(caller))
    expect_true_hints(edit town, edit have_helped, steps)
  }

  expect_true_hints(edit town, edit have_helped, 130)
}
