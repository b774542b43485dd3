// Tricks made by a random walk through the word list, which owes nothing to the searches. Most are
// far duller than any that those would choose, and are full of pieces such as S and ED.
import random { Rng }
import ../draft { Draft }
import ../legs { Leg, Piece }
import ../lexicon
import ../trick { Trick }

pub data Cuts {
  all: List<Leg> = [],
  feet_under: Map<Text, List<Piece>> = Map(),
  tops_over: Map<Text, List<Piece>> = Map(),
}

pub fn Cuts.new() -> Cuts {
  var cuts = Cuts {}
  for word in lexicon.words {
    for at in 1..word.size {
      (top, foot) = (word[..at], word[at..])
      cuts.all.push(Leg { top, foot })
      cuts.feet_under.get_or_insert(top, []).push(foot)
      cuts.tops_over.get_or_insert(foot, []).push(top)
    }
  }

  cuts
}

pub fn one_of<T: Copy>(choices: [T], edit rng: Rng) -> T { choices[rng.below(choices.size)] }

pub fn Cuts.random_trick(self, leg_count: Int, edit rng: Rng) -> Draft {
  loop {
    var legs: List<Leg> = [one_of(@all, edit rng)]
    while legs.size < leg_count {
      top = one_of(@tops_over[legs[legs.size - 1].foot], edit rng)
      legs.push(Leg { top, foot: one_of(@feet_under[top], edit rng) })
    }

    if Trick.of(Draft { legs }) is some(trick) { return trick.draft }
  }
}
