import ./helpers { busy, goodbye, hello, introduce, scene, unwrapped }

fn edition_of(scenes: [Scene]) -> Edition {
  var report = Report()
  for call in scenes { report.note_call(call) }
  report.to_edition(Town(1), 1, [])
}

test "the headline goes to a mishap before a chat" {
  chat = scene(:bram, :chat(:odile), :person(:odile), goodbye)
  mishap = scene(:odile, :chat(:bram), :person(:hugo), goodbye)
  expect edition_of([chat]).headline == "FRIENDS TALK LATE INTO NIGHT"
  expect edition_of([chat, mishap]).headline == "WIRES CROSSED; TOWN BAFFLED"
  text = unwrapped(edition_of([mishap]).text)
  expect text.contains("Odile had news for Bram, and Hugo the mayor got")
}

test "ringing yourself is a mishap" {
  expect unwrapped(edition_of([scene(:bram, :trouble, :person(:bram), busy)]).text)
    .contains("CROSSED LINES. Bram rang Bram, who was on the telephone at the time.")
}

test "a happy accident, a neighbor's busy tone and an unfinished call aren't mishaps" {
  edition = edition_of([
    scene(:bram, :trouble, :person(:odile), goodbye, Friendship { needer: :bram, helper: :odile }),
    scene(:ida, :trouble, :person(:hugo), busy),
    scene(:kit, :trouble, :person(:hugo), hello),
  ])
  text = unwrapped(edition.text)
  expect not text.contains("CROSSED LINES")
  expect text.contains("Of 2 calls, 1 went astray and 1 got the busy tone.")
}

// Ann makes one friendship, and then Bob makes two.
fn town_with_three_friendships() -> Town {
  var town = Town(1)
  introduce(edit town, :bram, :odile, "Ann")
  introduce(edit town, :kit, :jasper, "Bob")
  introduce(edit town, :nell, :rosa, "Bob")
  town
}

test "each of a night's friendships gets its story" {
  town = town_with_three_friendships()
  var report = Report()
  for pair in town.friendships.all { report.note_friendship(pair) }
  text = unwrapped(report.to_edition(town, 1, []).text)
  expect town.friendships.all.all(pair => text.count(headline_of(pair)) == 1)
  expect text.count("Operator Ann denies") == 1 and text.count("Operator Bob denies") == 2
}

test "the souvenir thanks the busiest operator first" {
  souvenir = Report().to_last_edition(town_with_three_friendships())
  expect unwrapped(souvenir.text).contains(": Bob (2), Ann (1).")
}

expect verdict(0) == "spotless"
expect verdict(each(1, 5)) == "satisfactory"
expect verdict(each(6, 100)) == "a disgrace"
