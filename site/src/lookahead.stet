// Looks from a spot along the blanks on one side of it, as far as a chosen piece or the end, so
// that a suggestion doesn't leave the player with a blank that nothing can fill.
import ./chains { chain_of, side_at }
import ./draft { Draft, Pose, Spot }
import ./joints { Joint, Joints, offers }
import ./legs { Piece }

// A search that's still going after this many steps gives the piece the benefit of the doubt. Only
// steps beyond its own two partners count, so those are always really found.
const patience = 60

pub type Lookahead {
  // The spot itself, and then each blank in turn.
  spots: List<Spot>,
  // For each of those and each piece, the least dullness of the words from there on. It's none if
  // no words lead on from that piece.
  least: List<List<Int?>>,
}

pub spec fn Lookahead.allows(self, number: Size) -> Bool {
  @least.size > 0 and number < @least[0].size and @least[0][number] is not none
}

pub spec fn Lookahead.sees_no_blank(self) -> Bool { @spots.size == 1 }

// Whether the index pairs a piece with the one at `link`, or has it as an end if there's none
// there.
pub spec fn goes_with(joints: Joints, chain: [Piece], link: Int, number: Size?) -> Bool {
  if not (0 <= link < chain.size) { return offers(joints.ends, number) }
  joints.number_of(chain[link]) is some(chosen)
    and offers(joints.partners(chosen, side_at(link)), number)
}

// `toward` is -1 for the tail and 1 for the head.
pub fn Lookahead.new(joints: Joints, draft: Draft, spot: Spot, toward: Int) -> Lookahead {
  spec neighbor = spot.link() + toward
  claim if chain_of(draft).get(neighbor) != "" {
    result.sees_no_blank() and every number: Size {
      if goes_with(joints, chain_of(draft), neighbor, number) { result.allows(number) }
    }
  }

  (chain, all_spots) = (chain_of(draft), draft.spots())
  var spots: List<Spot> = [spot], beyond = spot.link() + toward
  while 0 <= beyond < chain.size and chain[beyond] == "" {
    invariant if chain.get(spot.link() + toward) != "" {
      spots.size == 1 and beyond == spot.link() + toward
    }

    spots.push(all_spots[beyond])
    beyond += toward
  }

  var least: List<List<Int?>> = [next_to(joints, chain, beyond)]
  spec nearest = least
  if spots.size > 1 {
    strike_repeats(joints, draft.with_piece(spot, ""), spots[spots.size - 1], edit least[0])
  }

  for blank in reverse spots[1..] {
    invariant if spots.size == 1 { least == nearest }

    least.insert(0, one_further(joints, least[0], blank))
  }

  Lookahead { spots, least }
}

// The pieces that suit the chosen piece at `link`, or that can stand alone if it's past the end.
fn next_to(joints: Joints, chain: [Piece], link: Int) -> List<Int?> {
  claim every number: Size {
    if goes_with(joints, chain, link, number) {
      number < result.size and result[number] is not none
    }
  }

  var least = List<Int?>.filled(joints.pieces().size, none)
  if not (0 <= link < chain.size) {
    mark(edit least, joints.ends)
  } else if joints.number_of(chain[link]) is some(chosen) {
    mark(edit least, joints.partners(chosen, side_at(link)))
  }

  least
}

fn mark(edit least: List<Int?>, choices: [Joint]) {
  claim every joint in choices {
    joint.partner < least.size and least[joint.partner] is not none
  }

  for joint in choices { least[joint.partner] = joint.dullness }
}

// Rules out the pieces for `blank` that would repeat a word that's already there. If the chosen
// piece beside it has no other partner, every suggestion would otherwise be tried before that was
// seen.
fn strike_repeats(joints: Joints, draft: Draft, blank: Spot, edit least: List<Int?>) {
  for word in Pose.all.flat_map(pose => draft.words_in(pose)) {
    for cut in 0..=word.size {
      part = if blank.side == :top { word[..cut] } else { word[cut..] }
      number = joints.number_of(part) else continue
      if not draft.with_piece(blank, joints.pieces()[number]).is_sound_at(blank) {
        least[number] = none
      }
    }
  }
}

// The pieces that suit any of those that could fill `blank`.
fn one_further(joints: Joints, at_blank: [Int?], blank: Spot) -> List<Int?> {
  var least = List<Int?>.filled(joints.pieces().size, none)
  for number, beyond in at_blank {
    so_far = beyond else continue
    for joint in joints.partners(number, blank.side) {
      total = so_far + joint.dullness
      least[joint.partner] = min(total, least[joint.partner] else total)
    }
  }

  least
}

pub fn Lookahead.dullness(self, number: Size) -> Int? { @least[0][number] }

// The tables don't foresee every repeated word, so this tries really filling the blanks. `draft`
// has the piece in question at the spot.
pub fn leads_on(joints: Joints, behind: Lookahead, ahead: Lookahead, draft: Draft) -> Bool {
  claim if behind.sees_no_blank() and ahead.sees_no_blank() { result }

  // A word on one side may repeat one on the other, so both have to be filled together. Each is
  // tried alone first, which finds its own dead ends in fewer steps.
  (back, front) = (behind.blanks(), ahead.blanks())
  can_fill(joints, draft, back)
    and can_fill(joints, draft, front)
    and can_fill(joints, draft, (back + front).sorted_by(blank => blank.distance))
}

// A blank is filled from the partners of the piece `beside` it, which is one nearer to the spot.
data Blank { spot: Spot, beside: Spot, distance: Int, least: read List<Int?> }

fn Lookahead.blanks(self) -> List<Blank> {
  var blanks = List<Blank>()
  for distance in 1..@spots.size {
    blanks.push(Blank {
      spot: @spots[distance],
      beside: @spots[distance - 1],
      distance,
      least: @least[distance],
    })
  }

  blanks
}

fn can_fill(joints: Joints, draft: Draft, blanks: [Blank]) -> Bool {
  var steps_left = patience
  fill(joints, draft, blanks, edit steps_left)
}

fn fill(joints: Joints, draft: Draft, blanks: [Blank], edit steps_left: Int) -> Bool {
  claim if blanks.is_empty() { result }

  blank = blanks.first() else return true
  number = joints.number_of(draft.piece_at(blank.beside)) else panic("it came from the index")
  for joint in joints.partners(number, blank.beside.side) {
    if blank.least[joint.partner] is none { continue }
    if blank.distance > 1 {
      if steps_left == 0 { return true }
      steps_left -= 1
    }

    tried = draft.with_piece(blank.spot, joints.pieces()[joint.partner])
    if tried.is_sound_at(blank.spot) and fill(joints, tried, blanks[1..], edit steps_left) {
      return true
    }
  }

  false
}
