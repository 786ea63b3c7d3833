// What an operator hears on a call. Each stage of the call adds a line or two.
import unicode/wrapping
import ./cast { Subscriber }
import ./exchange { Stage }
import ./stories
import ./streets
import ./town { Scene }
import ./voices

const page_width = 78.0

pub data Passage { text: Text }

// What the call's latest stage adds.
pub fn latest(scene: Scene) -> Passage { passage_at(scene, scene.stage) }

// The call from its beginning, for someone who has only just plugged in.
pub fn so_far(scene: Scene) -> List<Passage> {
  line = scene.line
  var stages: List<Stage> = [
    :lifted,
    :in_district(line.district),
    :in_street(line.district, line.street),
  ]
  for remark in 0..=exchange.last_remark { stages.push(:talking(line, remark)) }

  earlier = if scene.stage is :busy(_) {
    3
  } else {
    stages.find(scene.stage) else panic("a call keeps to its route")
  }

  stages[..earlier].map(stage => passage_at(scene, stage)) + [latest(scene)]
}

fn passage_at(scene: Scene, stage: Stage) -> Passage {
  number = scene.number
  match stage {
    :lifted => Passage { text: "{scene.caller.title()} lifts the receiver and dials {number}." }
    :in_district(district) => Passage {
      text: "  {number.first} ... {streets.district_name(district)}",
    }
    :in_street(district, street) => Passage {
      text: "  {number.second} ... {streets.street_name(district, street)}",
    }
    :busy(_) => Passage { text: "  {number.third} ... {busy_tone(scene)}" }
    :talking(_, remark) => {
      var passage = conversation(scene)[remark]
      if remark == 0 {
        passage.text.insert(0, "  {number.third} ... ringing {scene.answerer.title()}\n")
      }

      if remark == exchange.last_remark { passage.text.add("\n  (click)") }
      passage
    }
  }
}

fn busy_tone(scene: Scene) -> Text {
  if scene.answerer == :person(scene.caller) {
    "busy. That's {scene.caller}'s own telephone!"
  } else {
    "busy. The line to {scene.answerer.title()} is in use."
  }
}

fn conversation(scene: Scene) -> [Passage; 4] {
  Scene { caller, answerer, .. } = scene
  hello = say(answerer, voices.hello(answerer))
  plea = say(:person(caller), "{surprise(scene)}{stories.about(caller.needs).plea}")
  pair = scene.friendship
    else return [hello, plea, turn_down(scene), say(:person(caller), pick(voices.sighs, scene))]

  story = stories.about(pair.needer.needs)
  rescue = say(:person(pair.helper), story.rescue)
  if pair.needer == caller {
    [hello, plea, rescue, say(:person(caller), pick(voices.thanks, scene))]
  } else {
    [hello, plea, say(answerer, "You think that you've got troubles? {story.plea}"), rescue]
  }
}

// What the caller says first if somebody unexpected has answered.
fn surprise(scene: Scene) -> Text {
  expected = cast.usually_rings(scene.caller)
  if scene.answerer == expected { "" } else { "Oh! I wanted {expected.title()}. Still... " }
}

// The answerer is no help, but lets slip what they're good for.
fn turn_down(scene: Scene) -> Passage {
  is_usual = scene.answerer == cast.usually_rings(scene.caller)
  retort = stories.about(scene.caller.needs).retort
  match scene.answerer {
    :recording(recording) =>
      say(scene.answerer, if is_usual { retort } else { voices.message(recording) })
    :person(answerer) => {
      refusal = if is_usual { retort } else { pick(voices.apologies, scene) }
      say(scene.answerer, "{refusal} {stories.about(answerer.offers).aside}")
    }
  }
}

// This isn't random, so that everyone who listens to a call hears the same words.
fn pick(phrases: [Str; 4], scene: Scene) -> Str {
  phrases[(Int(scene.caller) + scene.line.street + scene.line.house) % phrases.size]
}

fn say(speaker: Subscriber, words: Str) -> Passage {
  label = "  {speaker}:".pad_end(11)
  rows = wrapping.at_spaces(words, page_width - F64(label.size), word => F64(word.size))
  Passage { text: label + rows.join("\n" + " ".repeat(label.size)) }
}
