// What comes of asking for elephants that have some words.
import ./draft { fewest_legs, most_legs }
import ./hunt { Hunt, has_all, suits }
import ./joints { Joints }
import ./trick { Trick }
import ./variety { are_different, best_of }

pub const batch_size = 6

// Each batch is the pick of this many, which also shows whether any are left.
const shortlist_size = 30

// The elephants that one search has found so far.
pub type Haul {
  pub readonly words: List<Text>,
  pub readonly leg_count: Int,
  // Those that were shown before the latest batch.
  pub readonly earlier: List<Trick>,
  pub readonly showing: List<Trick>,
  pub readonly is_all: Bool,
}
  claim every trick in @earlier + @showing { suits(trick, @words, @leg_count) }
  claim are_different(@showing) and every trick in @showing { not @earlier.has(trick) }
  claim 0 < @showing.size <= batch_size and (@is_all or @showing.size == batch_size)
  // It says that those are all exactly when no other is left.
  claim @is_all == every rival: Trick {
    if suits(rival, @words, @leg_count) { @earlier.has(rival) or @showing.has(rival) }
  }

spec fn none_stands(words: [Text], leg_count: Int) -> Bool {
  every rival: Trick { not suits(rival, words, leg_count) }
}

spec fn none_has(words: [Text]) -> Bool {
  every rival: Trick { not has_all(rival, words) }
}

// `hopeless` are the words that no elephant can have even alone. There may be no such word.
pub type Answer = found(Haul) | nothing(hopeless: List<Text>)

// The elephants stand on `leg_count` legs if any can, and otherwise on as few as will do.
pub fn find(joints: Joints, words: [Text], leg_count: Int) -> Answer {
  claim if result is :found(haul) { haul.words == words and haul.earlier.is_empty() }
  claim if result is :found(haul) and haul.leg_count != leg_count {
    none_stands(words, leg_count) and every fewer in 0..haul.leg_count { none_stands(words, fewer) }
  }

  claim if result is :nothing(hopeless) {
    none_has(words)
      and every word: Text { hopeless.has(word) == (words.has(word) and none_has([word])) }
  }

  var hunt = Hunt(joints)
  if hunt.another(joints, words, leg_count, []) is not none {
    return :found(next_batch(edit hunt, joints, words, leg_count, []))
  }

  if fewest_legs_for(edit hunt, joints, words) is some(needed) {
    return :found(next_batch(edit hunt, joints, words, needed, []))
  }

  var hopeless = List<Text>()
  for word in words {
    if fewest_legs_for(edit hunt, joints, [word]) is none { hopeless.push(word) }
  }

  :nothing(hopeless)
}

fn fewest_legs_for(edit hunt: Hunt, joints: Joints, words: [Text]) -> Int? {
  proved require hunt.is_ready(joints)
  claim hunt.is_ready(joints) and (result is none) == none_has(words)
  claim if result is some(needed) {
    not none_stands(words, needed) and every fewer in 0..needed { none_stands(words, fewer) }
  }

  for leg_count in fewest_legs..=most_legs {
    if hunt.another(joints, words, leg_count, []) is not none { return leg_count }
  }

  none
}

// Goes on to others that haven't been shown. The last batch stays.
pub fn Haul.more(self, joints: Joints) -> Haul {
  claim result.words == @words and result.leg_count == @leg_count
  claim if @is_all { result == self } else { result.earlier == @earlier + @showing }

  if @is_all { return self }
  var hunt = Hunt(joints)
  for trick in @showing { hunt.tire_of(joints, trick) }

  next_batch(edit hunt, joints, @words, @leg_count, @earlier + @showing)
}

fn next_batch(
  edit hunt: Hunt,
  joints: Joints,
  words: [Text],
  leg_count: Int,
  earlier: [Trick],
) -> Haul {
  proved require hunt.is_ready(joints) and every trick in earlier { suits(trick, words, leg_count) }
  proved require any rival: Trick { suits(rival, words, leg_count) and not earlier.has(rival) }
  claim result.words == words and result.leg_count == leg_count and result.earlier == earlier

  var known: List<Trick> = earlier, fresh = List<Trick>()
  while fresh.size < shortlist_size {
    invariant hunt.is_ready(joints) and known == earlier + fresh and are_different(fresh)
    invariant every trick in fresh { suits(trick, words, leg_count) and not earlier.has(trick) }

    trick = hunt.another(joints, words, leg_count, known) else break
    hunt.tire_of(joints, trick)
    known.push(trick)
    fresh.push(trick)
  }

  showing = best_of(fresh, batch_size)
  Haul { words, leg_count, earlier, showing, is_all: fresh.size <= batch_size }
}
