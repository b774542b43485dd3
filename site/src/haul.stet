// What comes of asking for elephants that have some words.
import ./draft { fewest_legs, most_legs }
import ./hunt { Hunt }
import ./joints { Joints }
import ./trick { Trick }
import ./variety { best_of }

pub const batch_size = 6

// Each batch is the pick of this many, which also shows whether any are left.
const shortlist_size = 30

// The elephants that one search has found so far.
pub type Haul {
  pub readonly words: List<Text>,
  pub readonly leg_count: Int,
  // Those that were shown before the latest batch.
  pub readonly earlier: List<Trick>,
  pub readonly showing: List<Trick>,
  pub readonly is_all: Bool,
}

// `hopeless` are the words that no elephant can have even alone. There may be no such word.
pub type Answer = found(Haul) | nothing(hopeless: List<Text>)

// The elephants stand on `leg_count` legs if any can, and otherwise on as few as will do.
pub fn find(joints: Joints, words: [Text], leg_count: Int) -> Answer {
  var hunt = Hunt(joints)
  if hunt.another(joints, words, leg_count, []) is not none {
    return :found(next_batch(edit hunt, joints, words, leg_count, []))
  }

  if fewest_legs_for(edit hunt, joints, words) is some(needed) {
    return :found(next_batch(edit hunt, joints, words, needed, []))
  }

  var hopeless = List<Text>()
  for word in words {
    if fewest_legs_for(edit hunt, joints, [word]) is none { hopeless.push(word) }
  }

  :nothing(hopeless)
}

fn fewest_legs_for(edit hunt: Hunt, joints: Joints, words: [Text]) -> Int? {
  for leg_count in fewest_legs..=most_legs {
    if hunt.another(joints, words, leg_count, []) is not none { return leg_count }
  }

  none
}

// Goes on to others that haven't been shown. The last batch stays.
pub fn Haul.more(self, joints: Joints) -> Haul {
  if @is_all { return self }
  var hunt = Hunt(joints)
  for trick in @showing { hunt.tire_of(joints, trick) }
  next_batch(edit hunt, joints, @words, @leg_count, @earlier + @showing)
}

fn next_batch(
  edit hunt: Hunt,
  joints: Joints,
  words: [Text],
  leg_count: Int,
  earlier: [Trick],
) -> Haul {
  var known: List<Trick> = earlier
  while known.size < earlier.size + shortlist_size {
    trick = hunt.another(joints, words, leg_count, known) else break
    hunt.tire_of(joints, trick)
    known.push(trick)
  }

  fresh = known[earlier.size..]
  showing = best_of(fresh, batch_size)
  Haul { words, leg_count, earlier, showing, is_all: fresh.size <= batch_size }
}
