// Everyone in Muddlecombe who has a telephone.

pub table Person | trade: Str {
  amos           | "ferryman"
  bram           | "baker"
  cleo           | "dentist"
  dot            | "bank manager"
  ezra           | "vicar"
  felix          | "barber"
  greta          | "blacksmith"
  hugo           | "mayor"
  ida            | "librarian"
  jasper         | "tailor"
  kit            | "chimney sweep"
  lionel         | "butcher"
  mabel          | "postmistress"
  ned            | "constable"
  nell           | "beekeeper"
  odile          | "lighthouse keeper"
  otto           | "plumber"
  pearl          | "innkeeper"
  rosa           | "florist"
  silas          | "undertaker"
  tilly          | "teacher"
  una            | "doctor"
  vera           | "vet"
  wilf           | "fire chief"
}

// A recording answers calls, but makes none.
pub table Recording | title: Str {
  clock             | "the speaking clock"
  trains            | "the train times"
  weather           | "the weather line"
}

pub type Subscriber = person(Person) | recording(Recording)

pub const subscribers: List<Subscriber> = Person.all.map(person => Subscriber.person(person))
  + Recording.all.map(recording => Subscriber.recording(recording))

// Who each person rings about their trouble, until somebody else answers.
pub table usually_rings(person: Person) -> Subscriber {
  :amos   => :recording(:trains)
  :bram   => :recording(:weather)
  :cleo   => :person(:lionel)
  :dot    => :person(:cleo)
  :ezra   => :person(:una)
  :felix  => :person(:hugo)
  :greta  => :person(:mabel)
  :hugo   => :person(:otto)
  :ida    => :person(:ned)
  :jasper => :person(:silas)
  :kit    => :person(:rosa)
  :lionel => :person(:greta)
  :mabel  => :person(:pearl)
  :ned    => :person(:jasper)
  :nell   => :person(:bram)
  :odile  => :person(:kit)
  :otto   => :person(:wilf)
  :pearl  => :person(:ezra)
  :rosa   => :person(:ida)
  :silas  => :person(:felix)
  :tilly  => :person(:vera)
  :una    => :recording(:clock)
  :vera   => :person(:tilly)
  :wilf   => :person(:dot)
}

pub fn capitalized(word: Str) -> Text { word[..1].upper_ascii() + word[1..] }

pub Person is Shown {
  fn text(self) -> Text { capitalized(@name) }
}

// One word, as in "Bram" or "Weather".
pub Subscriber is Shown {
  fn text(self) -> Text {
    match self {
      :person(person) => "{person}"
      :recording(recording) => capitalized(recording.name)
    }
  }
}

pub fn Person.title(self) -> Text { "{self} the {@trade}" }

// As in "Bram the baker" or "the weather line".
pub fn Subscriber.title(self) -> Text {
  match self {
    :person(person) => person.title()
    :recording(recording) => recording.title
  }
}
