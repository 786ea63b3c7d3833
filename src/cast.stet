// Everyone in Muddlecombe who has a telephone.

pub type Help =
  | arithmetic
  | chess
  | clockwork
  | company
  | dance_lessons
  | duet
  | flowers
  | grazing
  | head_for_heights
  | jokes
  | metal_detector
  | mouser
  | peace
  | piano_tuning
  | poetry
  | portuguese
  | quiet_pipes
  | recipes
  | safecracking
  | sleep
  | spare_hive
  | speech_lessons
  | stain_removal
  | swimming_lessons

pub table Person | trade: Str          | needs: Help       | offers: Help {
  amos           | "ferryman"          | :swimming_lessons | :portuguese
  bram           | "baker"             | :company          | :mouser
  cleo           | "dentist"           | :jokes            | :piano_tuning
  dot            | "bank manager"      | :safecracking     | :metal_detector
  ezra           | "vicar"             | :spare_hive       | :safecracking
  felix          | "barber"            | :chess            | :clockwork
  greta          | "blacksmith"        | :poetry           | :chess
  hugo           | "mayor"             | :speech_lessons   | :sleep
  ida            | "librarian"         | :mouser           | :peace
  jasper         | "tailor"            | :metal_detector   | :stain_removal
  kit            | "chimney sweep"     | :stain_removal    | :head_for_heights
  lionel         | "butcher"           | :duet             | :dance_lessons
  mabel          | "postmistress"      | :portuguese       | :recipes
  ned            | "constable"         | :dance_lessons    | :poetry
  nell           | "beekeeper"         | :flowers          | :spare_hive
  odile          | "lighthouse keeper" | :clockwork        | :company
  otto           | "plumber"           | :recipes          | :quiet_pipes
  pearl          | "innkeeper"         | :quiet_pipes      | :jokes
  rosa           | "florist"           | :arithmetic       | :flowers
  silas          | "undertaker"        | :grazing          | :speech_lessons
  tilly          | "teacher"           | :piano_tuning     | :arithmetic
  una            | "doctor"            | :sleep            | :swimming_lessons
  vera           | "vet"               | :peace            | :grazing
  wilf           | "fire chief"        | :head_for_heights | :duet
}

// A recording answers calls, but makes none.
pub table Recording | title: Str {
  clock             | "the speaking clock"
  trains            | "the train times"
  weather           | "the weather line"
}

pub type Subscriber = person(Person) | recording(Recording)

pub const subscribers: List<Subscriber> = Person.all.map(person => Subscriber.person(person))
  + Recording.all.map(recording => Subscriber.recording(recording))

// Who each person rings about their trouble, until somebody else answers.
pub table usually_rings(person: Person) -> Subscriber {
  :amos   => :recording(:trains)
  :bram   => :recording(:weather)
  :cleo   => :person(:lionel)
  :dot    => :person(:cleo)
  :ezra   => :person(:una)
  :felix  => :person(:hugo)
  :greta  => :person(:mabel)
  :hugo   => :person(:otto)
  :ida    => :person(:ned)
  :jasper => :person(:silas)
  :kit    => :person(:rosa)
  :lionel => :person(:greta)
  :mabel  => :person(:pearl)
  :ned    => :person(:jasper)
  :nell   => :person(:bram)
  :odile  => :person(:kit)
  :otto   => :person(:wilf)
  :pearl  => :person(:ezra)
  :rosa   => :person(:ida)
  :silas  => :person(:felix)
  :tilly  => :person(:vera)
  :una    => :recording(:clock)
  :vera   => :person(:tilly)
  :wilf   => :person(:dot)
}

pub fn capitalized(word: Str) -> Text {
  initial = word.first_bytes(1)
  initial.upper_ascii() + word.trim_prefix(initial)
}

pub Person is Shown {
  fn text(self) -> Text { capitalized(@name) }
}

// One word, as in "Bram" or "Weather".
pub Subscriber is Shown {
  fn text(self) -> Text {
    match self {
      :person(person) => "{person}"
      :recording(recording) => capitalized(recording.name)
    }
  }
}

pub fn Subscriber.as_person(self) -> Person? {
  if self is :person(person) { person } else { none }
}

pub fn Person.title(self) -> Text { "{self} the {@trade}" }

// As in "Bram the baker" or "the weather line".
pub fn Subscriber.title(self) -> Text {
  match self {
    :person(person) => person.title()
    :recording(recording) => recording.title
  }
}

pub fn find(name: Str) -> Subscriber? {
  subscribers.first_where(subscriber => "{subscriber}".equals_no_case_ascii(name))
}
