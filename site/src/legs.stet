// Legs, and what sliding the lower strip does to them. Nothing here knows which words are real.
import ./lexicon

// A piece shares its word with at least one more letter.
pub const longest_piece = lexicon.longest_word - 1

// The letters on one side of the cut. A piece that hasn't been chosen yet is empty.
pub type Piece = Text where it.size <= longest_piece

pub data Leg { top: Piece, foot: Piece }

pub fn Leg.word(self) -> Text { @top + @foot }

pub type Side = top | foot

pub fn Leg.piece(self, side: Side) -> Piece {
  if side == :top { @top } else { @foot }
}

// The legs that there are once every foot has moved one place to the right. The first top is left
// with no foot, and the last foot with no top.
pub fn slide(legs: [Leg]) -> List<Leg> {
  claim result.size == legs.size + 1
  claim every i in 0..legs.size {
    result[i].top == legs[i].top and result[i + 1].foot == legs[i].foot
  }

  claim result[0].foot == "" and result[legs.size].top == ""

  List.filled_by(legs.size + 1, place => Leg {
    top: if place < legs.size { legs[place].top } else { "" },
    foot: if place > 0 { legs[place - 1].foot } else { "" },
  })
}

spec fn times_shown(letter: u8, legs: [Leg]) -> Int {
  legs.sum(leg => leg.word().bytes.count_of(letter))
}

// Both positions show each letter the same number of times.
pub proof fn sliding_keeps_the_letters(legs: [Leg], letter: u8) {
  claim times_shown(letter, slide(legs)) == times_shown(letter, legs)

  slid = slide(legs)
  one_foot_behind(legs, slid, letter, legs.size)
}

// Counted from the left, the slid legs are always behind by just the foot that moved on.
proof fn one_foot_behind(legs: [Leg], slid: [Leg], letter: u8, count: Int) {
  require slid == slide(legs) and 0 <= count <= legs.size
  claim times_shown(letter, slid[..count]) + slid[count].foot.bytes.count_of(letter)
    == times_shown(letter, legs[..count])

  if count > 0 { one_foot_behind(legs, slid, letter, count - 1) }
}
