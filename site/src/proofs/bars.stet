// What it means for some words to block a rival, whichever way along the chain a search is going.
part of bars

import ../chains { never_repeats, word_in }
import ../trick { Trick }

// Whether a rival makes one of the words at a link from `first` to `last`.
pub spec fn makes_one_of(rival: Trick, words: [Word], first: Int, last: Int) -> Bool {
  any link in max(first, 0)..=min(last, 2 * rival.draft.legs.size) {
    words.has(word_in(rival, link))
  }
}

// Whether each of the `blockers` that a rival makes is among the `others`, if she makes `made` too.
pub spec fn blocks_as_well(others: [Word], blockers: [Word], made: Word) -> Bool {
  every rival: Trick {
    every at in 0..=2 * rival.draft.legs.size {
      every link in 0..=2 * rival.draft.legs.size {
        if word_in(rival, at) == made and blockers.has(word_in(rival, link)) {
          others.has(word_in(rival, link))
        }
      }
    }
  }
}

// A rival that makes a word can't repeat it, so one of the others has to be what blocks her.
proof fn needs_no_repeat(others: [Word], blockers: [Word], made: Word) {
  require every word in blockers { word == repeat_of(made) or others.has(word) }
  claim blocks_as_well(others, blockers, made)

  prove every rival: Trick {
    every at in 0..=2 * rival.draft.legs.size {
      every link in 0..=2 * rival.draft.legs.size {
        if word_in(rival, at) == made { word_in(rival, link) != repeat_of(made) }
      }
    }
  } by {
    never_repeats(rival, at, link)
  }
}
