// The words for each kind of help, from the first wrong number to the friendship.
import ./cast { Help }

pub data Story {
  plea: Str,      // The person in need explains it,
  retort: Str,    // and their usual wrong number answers.
  aside: Str,     // The helper lets their talent slip, to anyone who rings, until it's used.
  rescue: Str,    // The helper hears the plea at last.
  headline: Str,  // The newspaper reports it.
  news: Str,      // On later calls, the one who was helped has news,
  answer: Str,    // and the helper answers.
  wanted: Str,    // The notebook's words for the need,
  talent: Str,    // and for the offer.
}

pub fn about(help: Help) -> Story {
  match help {
    :company => Story {
      plea: "It's just me and the dough at three in the morning. I only want to hear a voice.",
      retort: "...turning cold and lonely inland, with no change expected before dawn.",
      aside: "Ring any hour, though. I'm up with the lamp all night, and the gulls don't chat.",
      rescue: "Three? That's my teatime! Is yours the one lit window? I've waved for years.",
      headline: "BAKER AND BEACON TALK TILL DAWN",
      news: "I've made a loaf shaped like your lighthouse. It leans a bit.",
      answer: "So does the lighthouse. Look out of your window, I'm flashing you a hello.",
      wanted: "a voice at three in the morning",
      talent: "is up all night, with nobody to chat to",
    }
    :piano_tuning => Story {
      plea: "The school piano is wheezing, and every hymn comes out sour.",
      retort: "For the last time, Tilly, having legs doesn't make it an animal.",
      aside: "Your line hums a flat B, by the way. Perfect pitch is a curse with a drill.",
      rescue: "Eighty-eight ivories, and none of them flinches? I'll bring my small pliers.",
      headline: "DENTIST SAVES ALL 88 IVORIES",
      news: "The infants sang in tune today. One of them cried from the shock.",
      answer: "Lovely. Bring it back in six months, and no toffee on the keys.",
      wanted: "a cure for a sour piano",
      talent: "has perfect pitch",
    }
    :spare_hive => Story {
      plea: "There's a great humming in my belfry, and something golden drips on the pews.",
      retort: "If you only hear it in the belfry, Vicar, it isn't your ears.",
      aside: "I'm all at sixes myself. I've a hive standing empty since the lodgers flew off.",
      rescue: "That's no miracle, that's my Beatrice and her forty thousand! I'll bring a box.",
      headline: "40,000 LEAVE CHURCH IN ONE DAY",
      news: "I rather miss them. It was the best attendance I've ever had.",
      answer: "They send their regards, and a jar. They still hum on Sundays.",
      wanted: "an end to the humming in the belfry",
      talent: "has a hive standing empty",
    }
    :speech_lessons => Story {
      plea: "I've a speech to give, and when I stand up the words simply won't flow.",
      retort: "I've told you, Mayor, I can't get a plunger down that sort of blockage.",
      aside: "I must go and rehearse. Nine hundred eulogies, and never once lost for words.",
      rescue: "Breathe, go slowly, and picture them all lying down. Come by, and we'll practice.",
      headline: "MAYOR FINISHES SENTENCE; CROWD WEEPS",
      news: "I opened the new car park today. There wasn't a dry eye.",
      answer: "Splendid. Next time, try not to call it a final resting place.",
      wanted: "the nerve to speak in public",
      talent: "has given nine hundred eulogies",
    }
    :dance_lessons => Story {
      plea: "It's the Policemen's Ball on Saturday, and I have two left feet.",
      retort: "I can let out the trousers, Constable. I can't put any rhythm in them.",
      aside: "Excuse the puffing. I still tango with the hams, to keep my medals honest.",
      rescue: "Two left feet is just a matching pair. Come at closing, and bring a rose.",
      headline: "CONSTABLE TANGOS; NO ONE HURT",
      news: "I dipped the Chief Inspector. He's asked me not to stop.",
      answer: "You're my prime cut, Ned. On Thursday we do the paso doble.",
      wanted: "help with two left feet",
      talent: "has medals for the tango",
    }
    :grazing => Story {
      plea: "The churchyard grass is up to my chest. I've mislaid an entire family.",
      retort: "I don't do a short back and sides on four acres, Silas.",
      aside: "Get OFF that! Sorry. Someone left me a goat, and she's eaten the whole lawn.",
      rescue: "Four acres? Oh, you dear man. Her name is Duchess, and she starts tomorrow.",
      headline: "GOAT FINDS LOST FAMILY",
      news: "Duchess has cleared the north side. Also two wreaths and my hat.",
      answer: "She only eats the hats of people that she respects.",
      wanted: "four acres of long grass cut",
      talent: "has a goat with nothing left to eat",
    }
    :safecracking => Story {
      plea: "I've locked the key of the vault inside the vault. Nobody must know.",
      retort: "It's not that kind of extraction, Dot, however wide you ask it to open.",
      aside: "We all have a past. Before I took orders, they called me Fingers.",
      rescue: "Is it a Grimshaw triple-lever? Lord forgive me, I'll need four minutes.",
      headline: "VICAR OPENS VAULT BY 'PRAYER'",
      news: "The auditors asked how we got it open. I said that it was an act of God.",
      answer: "Near enough. You might change the back door too. I couldn't help noticing.",
      wanted: "a way into a locked vault",
      talent: "was once known as Fingers",
    }
    :poetry => Story {
      plea: "I'm in love, and all I've got on the page is 'Dear Sir, you are sturdy.'",
      retort: "No, Greta, the envelopes still don't come with the letters already in.",
      aside: "I'd take a note, but my notebook's full of sonnets. It's a quiet beat.",
      rescue: "'Sturdy' rhymes with 'hurdy-gurdy'. Proceed to the station, and we'll fix it.",
      headline: "POLICE ASSIST IN AFFAIR OF THE HEART",
      news: "He wrote back! He says that I'm the anvil of his soul. Is that good?",
      answer: "It's a full confession, Greta. We'll answer with a villanelle.",
      wanted: "words for a love letter",
      talent: "fills notebooks with sonnets",
    }
    :swimming_lessons => Story {
      plea: "Thirty years afloat, and I never learned to swim. I think about it all day.",
      retort: "...passengers for the other side of the bay are advised to take the ferry.",
      aside: "Forgive the chattering teeth. I do the bay and back each dawn, in all weathers.",
      rescue: "Is that you I pass every morning? Get in at six. I've never lost a patient.",
      headline: "FERRYMAN ENTERS WATER ON PURPOSE",
      news: "I did eleven strokes today! The passengers were a bit surprised.",
      answer: "Very good. Repeat twice daily, but moor the ferry first.",
      wanted: "some way not to sink",
      talent: "crosses the bay each dawn, without a boat",
    }
    :quiet_pipes => Story {
      plea: "There's a ghost in my cellar. It knocks and groans whenever I run a bath.",
      retort: "I've blessed that cellar five times, Pearl. It's holier than the church.",
      aside: "It's all plastic nowadays. What I'd give for a real old pipe that bangs.",
      rescue: "Three knocks and a moan? That's a 1911 copper riser! Don't let anyone touch it.",
      headline: "INN'S GHOST WAS AIR IN PIPE",
      news: "The guests miss the ghost. Could you put it back, just for weekends?",
      answer: "I've fitted a valve. Left for knocking, right for the full wail.",
      wanted: "an end to the ghost that knocks at bath time",
      talent: "longs for an old pipe that bangs",
    }
    :head_for_heights => Story {
      plea: "Don't tell the lads, but I go giddy on the second rung of a ladder.",
      retort: "When we advertise low risk, Wilf, we are talking about savings.",
      aside: "Speak up, I'm on the roof. I could coax anybody up here. I got my gran up.",
      rescue: "We'll start on a doormat and work up. You'll be on the steeple by June.",
      headline: "FIRE CHIEF REACHES THIRD RUNG",
      news: "I got a cat out of a tree! Well, a shrub. But I didn't shut my eyes.",
      answer: "That's how it starts. Sandwiches on the bus shelter tomorrow?",
      wanted: "courage on a ladder",
      talent: "can coax anyone onto a roof",
    }
    :sleep => Story {
      plea: "I haven't slept since March. I've tried everything that I prescribe.",
      retort: "...at the third stroke, it will be later still, and you will be awake.",
      aside: "Shall I read you the Drainage Committee's minutes? Nobody's ever heard the end.",
      rescue: "How dreadful. Let me distract you. 'Item one, culverts.' Doctor? ...Doctor?",
      headline: "DOCTOR SLEEPS 14 HOURS; MAYOR FLATTERED",
      news: "I'm tucked in. Do the bit about the gravel budget.",
      answer: "With pleasure. Nobody has ever had a favorite bit before.",
      wanted: "one good night's sleep",
      talent: "reads out minutes that nobody sits through",
    }
    :mouser => Story {
      plea: "Something small is eating the books. It's got through Dickens, and begun Eliot.",
      retort: "I can't arrest them, Ida. The handcuffs slide right off.",
      aside: "Mind, I've six kittens in the flour bin, all pouncing, and no homes for them.",
      rescue: "You want Crumpet. She's the fiercest of the litter, and she's very quiet.",
      headline: "KITTEN APPOINTED TO LIBRARY STAFF",
      news: "Crumpet has cleared Fiction. She sleeps in Returns.",
      answer: "Her mother's so proud. I'll send round a sardine bun.",
      wanted: "a guard against small eaters of books",
      talent: "has six kittens that need homes",
    }
    :portuguese => Story {
      plea: "I've had a letter from Lisbon for nine years, and I can't read a word of it.",
      retort: "I only pour the port, Mabel. I don't speak it.",
      aside: "Desculpe, I still dream in Portuguese. Twenty years on the sardine boats.",
      rescue: "Spell it out... Mabel, sit down. You've a sister, and she has a vineyard.",
      headline: "POSTMISTRESS GETS MAIL, AND A SISTER",
      news: "She's written again! What's a 'saudade'? Is it contagious?",
      answer: "Very. It means that she misses you. Get your pen, and we'll answer.",
      wanted: "a letter from Lisbon read out",
      talent: "dreams in Portuguese",
    }
    :chess => Story {
      plea: "I've played both sides of the same chess game for a year, and I'm losing.",
      retort: "When I said that I welcome opposition, Felix, I was only campaigning.",
      aside: "I've forged thirty-two little iron men, and nobody dares take me on.",
      rescue: "Pawn to king four. Well? I've got a horseshoe cooling. Your move.",
      headline: "BARBER IN CLOSE SHAVE WITH IRON QUEEN",
      news: "Knight takes bishop. I thought of it in the middle of somebody's fringe.",
      answer: "I saw the fringe. Rook takes knight, and that's check.",
      wanted: "a worthy opponent",
      talent: "has thirty-two iron men, and no challenger",
    }
    :arithmetic => Story {
      plea: "My books won't balance. By my sums, I owe myself eleven thousand tulips.",
      retort: "Have you tried a bookend? That's all we do for ones that won't balance.",
      aside: "I'm just having a little long division before bed. I've run out of hard ones.",
      rescue: "Eleven thousand? Oh, how delicious. You didn't carry the one. Bring it all!",
      headline: "FLORIST SOLVENT SINCE 1962, SUMS SHOW",
      news: "I did the till by myself, and it came out the same twice!",
      answer: "Gold star, Rosa. And you showed your working.",
      wanted: "accounts that add up",
      talent: "does long division for fun",
    }
    :recipes => Story {
      plea: "My mother-in-law's coming to dinner, and I've been known to burn soup.",
      retort: "You can't book the engine in advance, Otto. Ring when it's alight.",
      aside: "I never read the postcards, of course. But I do know every recipe in town.",
      rescue: "You want her own sister's hotpot. It came through in May. It can't be burned.",
      headline: "PLUMBER COOKS; BRIGADE STANDS DOWN",
      news: "She had seconds! She says that it tastes strangely familiar.",
      answer: "Try the trifle next. I'm expecting it in Tuesday's post.",
      wanted: "a dinner that can't be burned",
      talent: "knows every recipe in town",
    }
    :stain_removal => Story {
      plea: "I'm getting married on Sunday, and I tried on the white suit after work.",
      retort: "I haven't got a bouquet big enough to hide all of you, Kit.",
      aside: "Nobody spills anything interesting now. There's no stain that I can't shift.",
      rescue: "Soot, on white linen? All over? At last, a worthy foe. Don't rub it!",
      headline: "SWEEP WEDS IN WHITE; UNRECOGNIZED",
      news: "The photographs have come. Mum keeps asking who the clean one is.",
      answer: "My finest hour. Do wear it to work again, I'm bored.",
      wanted: "a sooty wedding suit made white",
      talent: "can shift any stain",
    }
    :duet => Story {
      plea: "I play the tuba, but it's all oom. I've nobody to do the pah.",
      retort: "I work iron, Lionel. I can't make you a brass section.",
      aside: "I'll get back to my piccolo. It's thin stuff, with nothing underneath it.",
      rescue: "Pah? I've been going pah by myself for eleven years! Count us in.",
      headline: "OOM MEETS PAH",
      news: "Oom. Oom. Oom?",
      answer: "Pah! Pah! Oh, that's the stuff. From the top.",
      wanted: "a pah to go with the oom",
      talent: "plays the piccolo, all alone",
    }
    :clockwork => Story {
      plea: "The works have stopped, so I'm pushing the lamp round by hand. I'm so dizzy.",
      retort: "I know that the beam sweeps, Odile. It's not the same kind of sweeping.",
      aside: "Hear that ticking? I built the gears that turn my pole. I'd love a bigger job.",
      rescue: "It's only a barber's pole with ambitions! I'll row out with my springs.",
      headline: "LIGHTHOUSE TURNS; KEEPER STOPS",
      news: "It runs like a dream. But should the beam have red and white stripes?",
      answer: "Force of habit. Three captains have come in for a trim.",
      wanted: "a great lamp that turns by itself",
      talent: "builds gears, and wants a bigger job",
    }
    :peace => Story {
      plea: "I've a sailor's parrot in the waiting room, and it won't stop swearing.",
      retort: "I gave it detention, Vera. Now the infants know all the words.",
      aside: "And lower your voice. I once silenced a brass band with one eyebrow.",
      rescue: "Hold it up to the receiver. ...Shh. There. Bring it on Mondays for a top-up.",
      headline: "PARROT APOLOGIZES",
      news: "He only whispers now. Today he asked if I had anything by Trollope.",
      answer: "He may have a ticket. He's better behaved than the mayor.",
      wanted: "some peace from a rude parrot",
      talent: "can silence anything with one eyebrow",
    }
    :flowers => Story {
      plea: "My bees have nothing to eat. There's not a bloom for a mile around.",
      retort: "It's F-L-O-U-R, Nell. They'd only get dusty.",
      aside: "I can hardly reach the phone. I ordered ten lavenders, and ten thousand came.",
      rescue: "Would they like lavender? Say that they would. I haven't seen my floor in weeks.",
      headline: "HILL TURNS PURPLE OVERNIGHT",
      news: "The honey's come out mauve, and the bees are ever so calm.",
      answer: "And I've found my floor! There was a customer on it.",
      wanted: "a feast for hungry bees",
      talent: "has ten thousand lavenders too many",
    }
    :metal_detector => Story {
      plea: "I dropped Grandfather's silver thimble somewhere in Long Meadow.",
      retort: "My work is putting things into the ground, Jasper. It's strictly one way.",
      aside: "On Sundays I walk the fields with a machine that beeps. So far, it's all nails.",
      rescue: "Real silver? In a known field? I'll get my headphones. Don't move!",
      headline: "BANK RECOVERS SMALL DEPOSIT",
      news: "I've sewn you a cover for the machine, with a pocket for nails.",
      answer: "How kind. Same field on Sunday? I've a good feeling about the ditch.",
      wanted: "a silver thimble found in a meadow",
      talent: "walks the fields with a machine that beeps",
    }
    :jokes => Story {
      plea: "My patients are all terrified. If only I knew how to make them laugh.",
      retort: "I sell ribs, Cleo. You'd have to tickle them yourself.",
      aside: "Stop me if you've heard it. I know four thousand jokes, and so do my regulars.",
      rescue: "People who haven't heard them, and can't get up? Love, get a pencil.",
      headline: "LAUGHTER HEARD AT DENTIST'S; GAS NOT USED",
      news: "I told the one about the walrus. He laughed so wide that I did two fillings.",
      answer: "Wait till you try the bishop and the eel. Numb them first.",
      wanted: "a way to make frightened people laugh",
      talent: "knows four thousand jokes",
    }
  }
}
