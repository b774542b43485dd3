// An elephant that's being made. Its pieces may be blank, and its legs needn't be words yet.
import ./legs { Leg, Piece, Side, slide }
import ./lexicon

pub const fewest_legs = 2
pub const most_legs = 6

pub data Draft { legs: List<Leg> } where fewest_legs <= legs.size <= most_legs

pub type Pose = standing | slid

pub fn Pose.other(self) -> Pose {
  if self == :standing { :slid } else { :standing }
}

// Where a piece is. Legs are counted from 0, at the tail, as they are when the elephant stands.
pub data Spot { leg: Size, side: Side }

const blank_leg = Leg { top: "", foot: "" }

pub fn Draft.blank(leg_count: Int) -> Draft { Draft { legs: List.filled(leg_count, blank_leg) } }

pub fn Draft.legs_in(self, pose: Pose) -> List<Leg> {
  if pose == :standing { @legs } else { slide(@legs) }
}

pub fn Draft.words_in(self, pose: Pose) -> List<Text> { @legs_in(pose).map(leg => leg.word()) }

pub fn Draft.letter_count(self) -> Int { @legs.sum(leg => leg.word().size) }

// Every piece's spot, in the order that they link up from tail to head.
pub fn Draft.spots(self) -> List<Spot> {
  var spots = List<Spot>()
  for leg in 0..@legs.size {
    for side in Side.all { spots.push(Spot { leg, side }) }
  }

  spots
}

pub fn Draft.piece_at(self, spot: Spot) -> Piece { @legs[spot.leg].piece(spot.side) }

// The first blank after `spot`, going round to the tail if there's none before the head.
pub fn Draft.next_blank(self, spot: Spot) -> Spot? {
  blanks = @spots().filter(other => @piece_at(other) == "")
  if blanks.first_where(other => other.link() > spot.link()) is some(next) { return next }
  blanks.first()
}

pub fn Draft.with_piece(self, spot: Spot, piece: Piece) -> Draft {
  require spot.leg < @legs.size
  claim result.legs.size == @legs.size
  claim every leg, after in result.legs {
    after.top == (if spot == Spot { leg, side: :top } { piece } else { @legs[leg].top })
      and after.foot == (if spot == Spot { leg, side: :foot } { piece } else { @legs[leg].foot })
  }

  var changed = @legs
  match spot.side {
    :top => changed[spot.leg].top = piece
    :foot => changed[spot.leg].foot = piece
  }

  Draft { legs: changed }
}

// Legs are added or taken away at the head end, and new ones are blank.
pub fn Draft.with_leg_count(self, count: Int) -> Draft {
  Draft { legs: List.filled_by(count, i => @legs.get(i) else blank_leg) }
}

// A spot's position among `Draft.spots`.
pub fn Spot.link(self) -> Int {
  @leg * 2 + if @side == :top { 0 } else { 1 }
}

// The leg that a piece is part of in this pose.
pub fn Spot.place_in(self, pose: Pose) -> Int {
  if pose == :slid and @side == :foot { @leg + 1 } else { @leg }
}

// A leg is open while one of its pieces is blank, and repeated if its word is in both poses.
pub type Verdict = open | unlisted | repeated | good

pub fn Draft.verdict(self, pose: Pose, place: Int) -> Verdict {
  spec leg = @legs_in(pose)[place]
  claim (result == :open) == @is_open(pose, place)
  claim (result == :good)
    == (not @is_open(pose, place)
      and lexicon.is_listed(leg.word())
      and not @has_word(pose.other(), leg.word()))

  if @is_open(pose, place) { return :open }
  word = @legs_in(pose)[place].word()
  if not lexicon.is_listed(word) { return :unlisted }
  if @has_word(pose.other(), word) { :repeated } else { :good }
}

// Whether nothing is wrong so far with either of the legs that a piece is part of.
pub fn Draft.is_sound_at(self, spot: Spot) -> Bool {
  @verdict(:standing, spot.place_in(:standing)) is :good | :open
    and @verdict(:slid, spot.place_in(:slid)) is :good | :open
}

// Half of an open leg may happen to spell the word, but that doesn't count.
fn Draft.has_word(self, pose: Pose, word: Str) -> Bool {
  spec shown = @legs_in(pose)
  claim result
    == any place in 0..shown.size { shown[place].word() == word and not @is_open(pose, place) }

  for place, leg in @legs_in(pose) {
    if leg.word() == word and not @is_open(pose, place) { return true }
  }

  false
}

fn Draft.is_open(self, pose: Pose, place: Int) -> Bool {
  @lacks(:top, pose, place) or @lacks(:foot, pose, place)
}

// Whether a leg's piece on this side is blank. An end of the slid pose has just one piece, and
// doesn't lack the other.
pub fn Draft.lacks(self, side: Side, pose: Pose, place: Int) -> Bool {
  if side == :top { return place < @legs.size and @legs[place].top == "" }
  foot_leg = if pose == :standing { place } else { place - 1 }
  foot_leg >= 0 and @legs[foot_leg].foot == ""
}
