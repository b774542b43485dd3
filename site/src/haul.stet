// What comes of asking for elephants that have some words, but not some others.
import ./draft { fewest_legs, most_legs }
import ./hunt { Hunt, has_all, has_none, suits }
import ./joints { Joints }
import ./trick { Trick }
import ./variety { are_different, best_of }

pub const batch_size = 6

// Each batch is the pick of this many, which also shows whether any are left.
const shortlist_size = 30

// The elephants that one search has found so far.
pub type Haul {
  pub readonly words: List<Text>,
  pub readonly unwanted: List<Text>,
  pub readonly leg_count: Int,
  // Those that were shown before the latest batch.
  pub readonly earlier: List<Trick>,
  pub readonly showing: List<Trick>,
  pub readonly is_all: Bool,
}
  claim every trick in @earlier + @showing { suits(trick, @words, @unwanted, @leg_count) }
  // No elephant that's shown has a word that was left out.
  claim every trick in @showing {
    every word in @unwanted { not has_all(trick, [word]) }
  }
  claim are_different(@showing) and every trick in @showing { not @earlier.has(trick) }
  claim 0 < @showing.size <= batch_size and (@is_all or @showing.size == batch_size)
  // It says that those are all exactly when no other is left.
  claim @is_all == every rival: Trick {
    if suits(rival, @words, @unwanted, @leg_count) { @earlier.has(rival) or @showing.has(rival) }
  }

spec fn none_stands(words: [Text], unwanted: [Text], leg_count: Int) -> Bool {
  every rival: Trick { not suits(rival, words, unwanted, leg_count) }
}

spec fn none_is_left(words: [Text], unwanted: [Text]) -> Bool {
  every rival: Trick { not (has_all(rival, words) and has_none(rival, unwanted)) }
}

spec fn none_has(words: [Text]) -> Bool {
  every rival: Trick { not has_all(rival, words) }
}

pub type Answer =
  | found(Haul)
  // Some elephants have the words, but each has an unwanted one too.
  | all_left_out
  // `hopeless` are the words that no elephant can have even alone. There may be no such word.
  | nothing(hopeless: List<Text>)

// The elephants stand on `leg_count` legs if any can, and otherwise on as few as will do.
pub fn find(joints: Joints, words: [Text], leg_count: Int, unwanted: [Text] = []) -> Answer {
  claim if result is :found(haul) {
    haul.words == words and haul.unwanted == unwanted and haul.earlier.is_empty()
  }

  claim if result is :found(haul) and haul.leg_count != leg_count {
    none_stands(words, unwanted, leg_count)
      and every fewer in 0..haul.leg_count { none_stands(words, unwanted, fewer) }
  }

  claim if result is :all_left_out { none_is_left(words, unwanted) and not none_has(words) }
  claim if result is :nothing(hopeless) {
    none_has(words)
      and every word: Text { hopeless.has(word) == (words.has(word) and none_has([word])) }
  }

  var hunt = Hunt(joints, unwanted)
  if hunt.another(joints, words, leg_count, []) is not none {
    return :found(next_batch(edit hunt, joints, words, leg_count, []))
  }

  if fewest_legs_for(edit hunt, joints, words) is some(needed) {
    return :found(next_batch(edit hunt, joints, words, needed, []))
  }

  // The wanted words are only to blame if they fail with nothing left out.
  if not unwanted.is_empty() {
    hunt = Hunt(joints)
    if fewest_legs_for(edit hunt, joints, words) is not none { return :all_left_out }
  }

  var hopeless = List<Text>()
  for word in words {
    if fewest_legs_for(edit hunt, joints, [word]) is none { hopeless.push(word) }
  }

  :nothing(hopeless)
}

fn fewest_legs_for(edit hunt: Hunt, joints: Joints, words: [Text]) -> Int? {
  proved require hunt.is_ready(joints)
  claim hunt.is_ready(joints) and hunt.unwanted() == old hunt.unwanted()
  claim (result is none) == none_is_left(words, hunt.unwanted())
  claim if result is some(needed) {
    not none_stands(words, hunt.unwanted(), needed)
      and every fewer in 0..needed { none_stands(words, hunt.unwanted(), fewer) }
  }

  for leg_count in fewest_legs..=most_legs {
    if hunt.another(joints, words, leg_count, []) is not none { return leg_count }
  }

  none
}

// Goes on to others that haven't been shown. The last batch stays.
pub fn Haul.more(self, joints: Joints) -> Haul {
  claim result.words == @words and result.unwanted == @unwanted and result.leg_count == @leg_count
  claim if @is_all { result == self } else { result.earlier == @earlier + @showing }

  if @is_all { return self }
  var hunt = Hunt(joints, @unwanted)
  for trick in @showing { hunt.tire_of(joints, trick) }

  next_batch(edit hunt, joints, @words, @leg_count, @earlier + @showing)
}

fn next_batch(
  edit hunt: Hunt,
  joints: Joints,
  words: [Text],
  leg_count: Int,
  earlier: [Trick],
) -> Haul {
  proved require hunt.is_ready(joints)
  proved require every trick in earlier { suits(trick, words, hunt.unwanted(), leg_count) }
  proved require any rival: Trick {
    suits(rival, words, hunt.unwanted(), leg_count) and not earlier.has(rival)
  }

  claim result.words == words and result.leg_count == leg_count and result.earlier == earlier
  claim result.unwanted == old hunt.unwanted()

  unwanted: List<Text> = hunt.unwanted()
  var known: List<Trick> = earlier, fresh = List<Trick>()
  while fresh.size < shortlist_size {
    invariant hunt.is_ready(joints) and known == earlier + fresh and are_different(fresh)
    invariant hunt.unwanted() == unwanted
    invariant every trick in fresh {
      suits(trick, words, unwanted, leg_count) and not earlier.has(trick)
    }

    trick = hunt.another(joints, words, leg_count, known) else break
    hunt.tire_of(joints, trick)
    known.push(trick)
    fresh.push(trick)
  }

  showing = best_of(fresh, batch_size)
  Haul { words, unwanted, leg_count, earlier, showing, is_all: fresh.size <= batch_size }
}
