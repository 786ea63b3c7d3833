// What an operator hears on a call. Each stage of the call adds a line or two.
must not panic

import unicode/wrapping
import ./cast { Person, Subscriber }
import ./exchange { Stage }
import ./friendships { Friendship }
import ./notebook { Clue }
import ./stories
import ./streets
import ./town { Scene }
import ./voices

const page_width = 78.0

// The clue is what a listener learns from the text.
pub data Passage { text: Text, clue: Clue? = none }

// What the call's latest stage adds.
pub fn latest(scene: Scene) -> Passage { passage_at(scene, scene.stage) }

// The call from its beginning, for someone who has only just plugged in.
pub fn so_far(scene: Scene) -> List<Passage> {
  proved require exchange.is_on_the_way(scene.stage, scene.line)

  line = scene.line
  var stages: List<Stage> = [
    :lifted,
    :in_district(line.district),
    :in_street(line.district, line.street),
  ]
  dialing_stages = stages.size
  for remark in 0..=exchange.last_remark { stages.push(:talking(line, remark)) }

  // The busy tone comes straight after the dialing, in place of a conversation.
  earlier = if scene.stage is :busy(_) {
    dialing_stages
  } else {
    stages.find(scene.stage) else panic("a call keeps to its route")
  }

  stages[..earlier].map(stage => passage_at(scene, stage)) + [latest(scene)]
}

fn passage_at(scene: Scene, stage: Stage) -> Passage {
  number = scene.number
  match stage {
    :lifted => Passage { text: "{scene.caller.title()} lifts the receiver and dials {number}." }
    :in_district(district) => Passage {
      text: "  {number.first} ... {streets.district_name(district)}",
    }
    :in_street(district, street) => Passage {
      text: "  {number.second} ... {streets.street_name(district, street)}",
    }
    :busy(_) => Passage { text: "  {number.third} ... {busy_tone(scene)}" }
    :talking(_, remark) => {
      var passage = conversation(scene)[remark]
      if remark == 0 {
        passage.text.insert(0, "  {number.third} ... ringing {scene.answerer.title()}\n")
      }

      if remark == exchange.last_remark { passage.text.add("\n  (click)") }
      passage
    }
  }
}

fn busy_tone(scene: Scene) -> Text {
  if scene.answerer == :person(scene.caller) {
    "busy. That's {scene.caller}'s own telephone!"
  } else {
    "busy. The line to {scene.answerer.title()} is in use."
  }
}

fn conversation(scene: Scene) -> [Passage; 4] {
  hello = say(scene.answerer, voices.hello(scene.answerer))
  [second, third, fourth] = if scene.friendship is some(pair) {
    happy_accident(scene, pair)
  } else if scene.errand is :chat(friend) and not scene.is_astray() {
    chat(scene, friend)
  } else {
    [opening(scene), turn_down(scene), give_up(scene)]
  }

  [hello, second, third, fourth]
}

fn happy_accident(scene: Scene, pair: Friendship) -> [Passage; 3] {
  story = stories.about(pair.needer.needs)
  rescue = say(:person(pair.helper), story.rescue)
  if pair.needer == scene.caller {
    [opening(scene), rescue, say(:person(pair.needer), pick(voices.thanks, scene))]
  } else {
    [
      opening(scene),
      say(scene.answerer, "You think that you've got troubles?\n{story.plea}"),
      rescue,
    ]
  }
}

fn chat(scene: Scene, friend: Person) -> [Passage; 3] {
  caller = Subscriber.person(scene.caller)
  if friend.offers == scene.caller.needs {
    story = stories.about(friend.offers)
    farewell = say(caller, pick(voices.farewells, scene))
    [say(caller, story.news), say(scene.answerer, story.answer), farewell]
  } else {
    story = stories.about(friend.needs)
    question = say(caller, "It's only me, {friend}. How are you getting on?")
    [question, say(scene.answerer, story.news), say(caller, story.answer)]
  }
}

// The caller's first words to someone other than the friend they wanted.
fn opening(scene: Scene) -> Passage {
  plea = stories.about(scene.caller.needs).plea
  words: Text = match scene.errand {
    :trouble if scene.is_astray() => "Oh! I wanted {scene.intended().title()}. Still...\n{plea}"
    :trouble => plea
    :chat(friend) => "You're not {friend}! Oh, bother. Somebody has moved my friend."
  }

  say(
    :person(scene.caller),
    words,
    if scene.errand is :trouble { :need(scene.caller) } else { none },
  )
}

// The answerer is no help, but lets slip what they're good for, while somebody still needs it.
fn turn_down(scene: Scene) -> Passage {
  refusal = match scene.answerer {
    _ if not scene.is_astray() => stories.about(scene.caller.needs).retort
    :recording(recording) => voices.message(recording)
    :person(_) if scene.errand is :chat(_) => "It's those operators again."
    :person(_) => pick(voices.apologies, scene)
  }

  answerer = scene.answerer.as_person() else return say(scene.answerer, refusal)
  if scene.has_answerer_helped { return say(scene.answerer, refusal) }
  say(scene.answerer, "{refusal}\n{stories.about(answerer.offers).aside}", :offer(answerer))
}

fn give_up(scene: Scene) -> Passage {
  words = match scene.errand {
    :trouble => pick(voices.sighs, scene)
    :chat(_) => "I'll ask around for the new number. Good night!"
  }

  say(:person(scene.caller), words)
}

// This isn't random, so that everyone who listens to a call hears the same words.
fn pick(phrases: [Str; 4], scene: Scene) -> Str {
  phrases[(Int(scene.caller) + scene.line.street + scene.line.house) % phrases.size]
}

fn say(speaker: Subscriber, words: Str, clue: Clue? = none) -> Passage {
  label = "  {speaker}:".pad_end(11)
  rows = wrapping.at_spaces(words, page_width - F64(label.size), word => F64(word.size))
  Passage { text: label + rows.join("\n" + " ".repeat(label.size)), clue }
}
