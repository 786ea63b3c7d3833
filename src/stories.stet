// The words for each kind of help, from the first wrong number to the friendship.
import ./cast { Help }

pub data Story {
  plea: Str,    // The person in need explains it,
  retort: Str,  // and their usual wrong number answers.
  aside: Str,   // The helper lets their talent slip, to anyone who rings.
}

pub fn about(help: Help) -> Story {
  match help {
    :company => Story {
      plea: "It's just me and the dough at three in the morning. I only want to hear a voice.",
      retort: "...turning cold and lonely inland, with no change expected before dawn.",
      aside: "Ring any hour, though. I'm up with the lamp all night, and the gulls don't chat.",
    }
    :piano_tuning => Story {
      plea: "The school piano is wheezing, and every hymn comes out sour.",
      retort: "For the last time, Tilly, having legs doesn't make it an animal.",
      aside: "Your line hums a flat B, by the way. Perfect pitch is a curse with a drill.",
    }
    :spare_hive => Story {
      plea: "There's a great humming in my belfry, and something golden drips on the pews.",
      retort: "If you only hear it in the belfry, Vicar, it isn't your ears.",
      aside: "I'm all at sixes myself. I've a hive standing empty since the lodgers flew off.",
    }
    :speech_lessons => Story {
      plea: "I've a speech to give, and when I stand up the words simply won't flow.",
      retort: "I've told you, Mayor, I can't get a plunger down that sort of blockage.",
      aside: "I must go and rehearse. Nine hundred eulogies, and never once lost for words.",
    }
    :dance_lessons => Story {
      plea: "It's the Policemen's Ball on Saturday, and I have two left feet.",
      retort: "I can let out the trousers, Constable. I can't put any rhythm in them.",
      aside: "Excuse the puffing. I still tango with the hams, to keep my medals honest.",
    }
    :grazing => Story {
      plea: "The churchyard grass is up to my chest. I've mislaid an entire family.",
      retort: "I don't do a short back and sides on four acres, Silas.",
      aside: "Get OFF that! Sorry. Someone left me a goat, and she's eaten the whole lawn.",
    }
    :safecracking => Story {
      plea: "I've locked the key of the vault inside the vault. Nobody must know.",
      retort: "It's not that kind of extraction, Dot, however wide you ask it to open.",
      aside: "We all have a past. Before I took orders, they called me Fingers.",
    }
    :poetry => Story {
      plea: "I'm in love, and all I've got on the page is 'Dear Sir, you are sturdy.'",
      retort: "No, Greta, the envelopes still don't come with the letters already in.",
      aside: "I'd take a note, but my notebook's full of sonnets. It's a quiet beat.",
    }
    :swimming_lessons => Story {
      plea: "Thirty years afloat, and I never learned to swim. I think about it all day.",
      retort: "...passengers for the other side of the bay are advised to take the ferry.",
      aside: "Forgive the chattering teeth. I do the bay and back each dawn, in all weathers.",
    }
    :quiet_pipes => Story {
      plea: "There's a ghost in my cellar. It knocks and groans whenever I run a bath.",
      retort: "I've blessed that cellar five times, Pearl. It's holier than the church.",
      aside: "It's all plastic nowadays. What I'd give for a real old pipe that bangs.",
    }
    :head_for_heights => Story {
      plea: "Don't tell the lads, but I go giddy on the second rung of a ladder.",
      retort: "When we advertise low risk, Wilf, we are talking about savings.",
      aside: "Speak up, I'm on the roof. I could coax anybody up here. I got my gran up.",
    }
    :sleep => Story {
      plea: "I haven't slept since March. I've tried everything that I prescribe.",
      retort: "...at the third stroke, it will be later still, and you will be awake.",
      aside: "Shall I read you the Drainage Committee's minutes? Nobody's ever heard the end.",
    }
    :mouser => Story {
      plea: "Something small is eating the books. It's got through Dickens, and begun Eliot.",
      retort: "I can't arrest them, Ida. The handcuffs slide right off.",
      aside: "Mind, I've six kittens in the flour bin, all pouncing, and no homes for them.",
    }
    :portuguese => Story {
      plea: "I've had a letter from Lisbon for nine years, and I can't read a word of it.",
      retort: "I only pour the port, Mabel. I don't speak it.",
      aside: "Desculpe, I still dream in Portuguese. Twenty years on the sardine boats.",
    }
    :chess => Story {
      plea: "I've played both sides of the same chess game for a year, and I'm losing.",
      retort: "When I said that I welcome opposition, Felix, I was only campaigning.",
      aside: "I've forged thirty-two little iron men, and nobody dares take me on.",
    }
    :arithmetic => Story {
      plea: "My books won't balance. By my sums, I owe myself eleven thousand tulips.",
      retort: "Have you tried a bookend? That's all we do for ones that won't balance.",
      aside: "I'm just having a little long division before bed. I've run out of hard ones.",
    }
    :recipes => Story {
      plea: "My mother-in-law's coming to dinner, and I've been known to burn soup.",
      retort: "You can't book the engine in advance, Otto. Ring when it's alight.",
      aside: "I never read the postcards, of course. But I do know every recipe in town.",
    }
    :stain_removal => Story {
      plea: "I'm getting married on Sunday, and I tried on the white suit after work.",
      retort: "I haven't got a bouquet big enough to hide all of you, Kit.",
      aside: "Nobody spills anything interesting now. There's no stain that I can't shift.",
    }
    :duet => Story {
      plea: "I play the tuba, but it's all oom. I've nobody to do the pah.",
      retort: "I work iron, Lionel. I can't make you a brass section.",
      aside: "I'll get back to my piccolo. It's thin stuff, with nothing underneath it.",
    }
    :clockwork => Story {
      plea: "The works have stopped, so I'm pushing the lamp round by hand. I'm so dizzy.",
      retort: "I know that the beam sweeps, Odile. It's not the same kind of sweeping.",
      aside: "Hear that ticking? I built the gears that turn my pole. I'd love a bigger job.",
    }
    :hush => Story {
      plea: "I've a sailor's parrot in the waiting room, and it won't stop swearing.",
      retort: "I gave it detention, Vera. Now the infants know all the words.",
      aside: "And lower your voice. I once silenced a brass band with one eyebrow.",
    }
    :flowers => Story {
      plea: "My bees have nothing to eat. There's not a bloom for a mile around.",
      retort: "It's F-L-O-U-R, Nell. They'd only get dusty.",
      aside: "I can hardly reach the phone. I ordered ten lavenders, and ten thousand came.",
    }
    :metal_detector => Story {
      plea: "I dropped Grandfather's silver thimble somewhere in Long Meadow.",
      retort: "My work is putting things into the ground, Jasper. It's strictly one way.",
      aside: "On Sundays I walk the fields with a machine that beeps. So far, it's all nails.",
    }
    :jokes => Story {
      plea: "My patients are all terrified. If only I knew how to make them laugh.",
      retort: "I sell ribs, Cleo. You'd have to tickle them yourself.",
      aside: "Stop me if you've heard it. I know four thousand jokes, and so do my regulars.",
    }
  }
}
