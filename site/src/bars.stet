// How both searches for a whole elephant keep a word out of the other pose, and back up from that.
//
// Each has its own kind of Fork, which is a point that it has come to along the chain, and its own
// `step`, which calls these. The two steps stay apart, since each recurses through its own
// `extend`, and its proof has to know which rivals pass its own forks.
import ./chains { Word }

part proofs/bars

pub data Bars<Fork: Key> {
  // Each word that the chain has made so far is barred from the other pose.
  words: List<Word> = [],
  // What blocked each fork, since a search may come to the same one by millions of ways.
  dead_ends: Map<Fork, List<Word>> = Map(),
}

// Holds from when `made` is made until the search backs up and calls `lift`.
pub fn Bars.bar_repeat_of(edit self, made: Word) { @words.push(repeat_of(made)) }

pub fn Bars.lift(edit self) { @words.pop() }

// The barred words that block the way that makes `made` and goes on from `next`, if that's known
// without trying it.
pub fn Bars.against(self, made: Word, next: Fork) -> List<Word>? {
  claim if result is some(blockers) {
    blockers.all(word => @words.has(word))
      and (blockers == [made]
        or @dead_ends.get(next) is some(known) and blocks_as_well(blockers, known, made))
  }

  // This comes before the test of `made`, so that a word isn't blamed for a way that led nowhere.
  if @dead_ends.get(next) is some(known) {
    repeat = repeat_of(made)
    if known.all(word => word == repeat or @words.has(word)) { return without_repeat(known, made) }
  }

  if @words.has(made) { [made] } else { none }
}

// Of the words that blocked a search beyond `made`, those that are still to blame once it backs up.
pub fn without_repeat(blockers: [Word], made: Word) -> List<Word> {
  claim every word in result { blockers.has(word) and word != repeat_of(made) }
  claim blocks_as_well(result, blockers, made)

  repeat = repeat_of(made)
  others = blockers.filter(word => word != repeat)
  proof needs_no_repeat(others, blockers, made)
  others
}

fn repeat_of(made: Word) -> Word { Word { pose: made.pose.other(), text: made.text } }
