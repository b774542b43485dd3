// What's true along the chain of any trick. A rival is one that a search might have found.
part of chains

import ../joints { Joints, are_partners, offers }
import ../legs { slide }
import ../lexicon
import ../trick { Trick }

pub spec fn piece_in(rival: Trick, link: Int) -> Piece {
  opaque
  if 0 <= link < 2 * rival.draft.legs.size {
    rival.draft.legs[link / 2].piece(side_at(link))
  } else {
    ""
  }
}

pub spec fn word_in(rival: Trick, link: Int) -> Word {
  opaque

  require 0 <= link <= 2 * rival.draft.legs.size

  word_at(link, piece_in(rival, link - 1), piece_in(rival, link))
}

// The index leads from each of a rival's pieces to the next, and has both of its ends.
pub proof fn is_among_choices(joints: Joints, rival: Trick, link: Int) {
  require 0 <= link <= 2 * rival.draft.legs.size

  spec before = joints.number_of(piece_in(rival, link - 1))
  spec here = joints.number_of(piece_in(rival, link))
  claim if link == 0 { offers(joints.ends, here) }
  claim if link == 2 * rival.draft.legs.size { offers(joints.ends, before) }
  claim if 0 < link < 2 * rival.draft.legs.size {
    before is some(number) and offers(joints.partners(number, side_at(link - 1)), here)
  }

  legs = rival.draft.legs
  place = link / 2
  prove lexicon.is_listed(slide(legs)[place].word())
  if place < legs.size { are_partners(joints, legs[place].top, legs[place].foot) }
  if place > 0 {
    are_partners(joints, legs[place - 1].top, legs[place - 1].foot)
  }

  if 0 < place < legs.size { are_partners(joints, legs[place].top, legs[place - 1].foot) }
}

// The index leads back from each of a rival's pieces to the one before it.
pub proof fn leads_back(joints: Joints, rival: Trick, link: Int) {
  require 0 < link <= 2 * rival.draft.legs.size

  spec before = joints.number_of(piece_in(rival, link - 1))
  claim if link == 2 * rival.draft.legs.size {
    offers(joints.ends, before)
  } else {
    joints.number_of(piece_in(rival, link)) is some(number)
      and offers(joints.partners(number, side_at(link)), before)
  }

  is_among_choices(joints, rival, link)
  (legs, place) = (rival.draft.legs, link / 2)
  prove lexicon.is_listed(slide(legs)[place].word())
  if place < legs.size { are_partners(joints, legs[place].top, legs[place].foot) }
  if 0 < place < legs.size { are_partners(joints, legs[place].top, legs[place - 1].foot) }
}

pub proof fn word_is_a_leg(rival: Trick, link: Int) {
  require 0 <= link <= 2 * rival.draft.legs.size

  spec word = word_in(rival, link)
  claim if link % 2 == 0 {
    word.pose == :slid and word.text == slide(rival.draft.legs)[link / 2].word()
  } else {
    word.pose == :standing and word.text == rival.draft.legs[link / 2].word()
  }
}

pub proof fn never_repeats(rival: Trick, first: Int, second: Int) {
  require 0 <= first <= 2 * rival.draft.legs.size and 0 <= second <= 2 * rival.draft.legs.size

  spec word = word_in(rival, first)
  claim word_in(rival, second) != Word { pose: word.pose.other(), text: word.text }

  word_is_a_leg(rival, first)
}

// Whether she has made all of these words by the time that her chain comes to `link`.
pub spec fn has_by(rival: Trick, words: [Text], link: Int) -> Bool {
  require 0 <= link <= 2 * rival.draft.legs.size

  every word in words {
    any at in 0..=link { word_in(rival, at).text == word }
  }
}

// Whether she makes none of these words anywhere along her chain.
pub spec fn avoids(rival: Trick, words: [Text]) -> Bool {
  every link in 0..=2 * rival.draft.legs.size { not words.has(word_in(rival, link).text) }
}

// Any word that she doesn't make at `link` itself, she made before it.
pub proof fn has_the_rest_by(rival: Trick, words: [Text], rest: [Text], link: Int) {
  require 0 < link <= 2 * rival.draft.legs.size and has_by(rival, words, link)
  require every word in rest { words.has(word) and word != word_in(rival, link).text }
  claim has_by(rival, rest, link - 1)
}

// A rival has different pieces on either side of each inner one, or she would repeat a word.
pub proof fn never_turns_back(joints: Joints, rival: Trick, link: Int) {
  require 0 < link < 2 * rival.draft.legs.size - 1
  claim joints.number_of(piece_in(rival, link - 1)) != joints.number_of(piece_in(rival, link + 1))

  never_repeats(rival, link, link + 1)  // Those two words are in different poses.
  is_among_choices(joints, rival, link + 1)
}
