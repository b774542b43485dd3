// The elephant that's being worked on.
import ./draft { Draft }
import ./legs { Leg }
import ./trick { Trick }

const sample = Draft {
  legs: [
    Leg { top: "copy", foot: "cat" },
    Leg { top: "tom", foot: "ato" },
    Leg { top: "pot", foot: "ter" },
    Leg { top: "bet", foot: "ray" },
  ],
}

pub var draft = sample
pub live trick = Trick.of(@draft)
