import ./helpers
import ./town { Errand }

fn transcript(
  caller: Person,
  errand: Errand,
  answerer: Subscriber,
  friendship: Friendship?,
) -> Text {
  scene = helpers.scene(caller, errand, answerer, helpers.goodbye, friendship)
  so_far(scene).map(passage => passage.text).join("\n")
}

test "friends talk about what brought them together, whichever of them rings" {
  (caller, friend) = each((Person.lionel, Person.wilf), (Person.wilf, Person.lionel))
  expect transcript(caller, :chat(friend), :person(friend), none).contains("""
      Lionel:  Oom. Oom. Oom?
      Wilf:    Pah! Pah! Oh, that's the stuff. From the top.
    """)
}

test "when it's the answerer who is in need, the caller comes to the rescue" {
  heard =
    transcript(:bram, :chat(:odile), :person(:ida), Friendship { needer: :ida, helper: :bram })
  expect heard.contains("Bram:    You're not Odile!")
  expect heard.contains("Ida:     You think that you've got troubles?\n           Something small")
  expect heard.contains("Bram:    You want Crumpet.")
}

test "every wrong number fits a terminal" {
  for caller in Person.all {
    for answerer in cast.subscribers {
      heard = transcript(caller, :trouble, answerer, none)
      expect heard.is_ascii() and heard.lines().all(row => row.size < 80)
    }
  }
}

test "nobody answers a call that gets the busy tone" {
  heard = so_far(helpers.scene(:bram, :trouble, :person(:odile), helpers.busy))
  expect heard.size == 4 and heard.all(passage => passage.clue is none)
  expect heard[3].text == "  3 ... busy. The line to Odile the lighthouse keeper is in use."
}
