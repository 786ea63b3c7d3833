// What people say on the telephone, apart from their own stories.
import ./cast { Recording, Subscriber }

pub table hello(answerer: Subscriber) -> Str {
  :person(:amos)       => "Ferry. Amos here."
  :person(:bram)       => "Bakery! Hello? Oh, how nice, a call."
  :person(:cleo)       => "Dentist's. This won't hurt a bit."
  :person(:dot)        => "Muddlecombe Savings, where everything is under control."
  :person(:ezra)       => "Vicarage. Bless you."
  :person(:felix)      => "Barber's. Keep your head still."
  :person(:greta)      => "Forge. Be quick, it's hot."
  :person(:hugo)       => "This is your, er. Your. Mayor."
  :person(:ida)        => "Library. Shh."
  :person(:jasper)     => "Tailor's. Excuse the mouthful of pins."
  :person(:kit)        => "Sweep here. Ah-CHOO."
  :person(:lionel)     => "Butcher's! Pleased to meat you."
  :person(:mabel)      => "Post office. I know who this is."
  :person(:ned)        => "Police. Hello, hello, hello."
  :person(:nell)       => "Honey farm. No sudden movements."
  :person(:odile)      => "Lighthouse. Are you a ship?"
  :person(:otto)       => "Plumber. Have you turned it off at the main?"
  :person(:pearl)      => "The Crossed Keys. We're open if you're quiet."
  :person(:rosa)       => "Florist's. What have you done this time?"
  :person(:silas)      => "Undertaker's. There's no hurry."
  :person(:tilly)      => "Schoolhouse. Sit up straight."
  :person(:una)        => "Doctor speaking. Say 'ah'."
  :person(:vera)       => "Vet's. Down! Not you."
  :person(:wilf)       => "Fire station. Is it on the ground floor?"
  :recording(:clock)   => "At the third stroke, it will be rather late."
  :recording(:trains)  => "Here are tonight's departures from Muddlecombe Halt."
  :recording(:weather) => "Here is the forecast for Muddlecombe and the bay."
}

pub table message(recording: Recording) -> Str {
  :clock   => "...pip. Pip. Pip."
  :trains  => "...the 9:14 has been delayed by a cow, and the 9:40 by the same cow."
  :weather => "...rain at first, and then more of it, becoming personal by Thursday."
}

pub const apologies: [Str; 4] = [
  "I'm no use to you there.",
  "What a pity. That's not my line at all.",
  "Goodness. I wouldn't know where to begin.",
  "You've got the wrong number, I'm afraid.",
]

pub const sighs: [Str; 4] = [
  "Ah, well. Same time tomorrow, then.",
  "Never mind. I'll try again tomorrow.",
  "I was so sure that this was the number.",
  "Well, thank you for listening. Good night.",
]

pub const thanks: [Str; 4] = [
  "Do you know, I think that I dialed the right number after all.",
  "Really? You would? Oh, bless this dreadful telephone!",
  "All this time, and you were only three digits away.",
  "That's the nicest wrong number that I've ever had.",
]

pub const farewells: [Str; 4] = [
  "I'm glad that I rang. Good night, my friend.",
  "Is that the time? We'll talk tomorrow.",
  "You hang up first. No, you.",
  "And to think that we met by mistake.",
]
