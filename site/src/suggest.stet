// The pieces to offer for one spot. A fast search proposes them, and `check_fit` has the last word.
import ./chains { chain_of }
import ./draft { Draft, Pose, Spot }
import ./joints { Joints, are_partners }
import ./legs { Leg, Piece }
import ./lexicon
import ./lookahead { Lookahead, goes_with, leads_on }

// A piece meets one partner in each pose. At the two ends of the elephant it's left alone instead,
// and a partner that's still blank can't object.
spec fn satisfies_both_partners(draft: Draft, spot: Spot, piece: Str) -> Bool {
  (all, at) = (draft.legs, spot.leg)
  if spot.side == :top {
    standing = all[at].foot == "" or lexicon.is_listed(piece + all[at].foot)
    if at == 0 { return standing and lexicon.is_listed(piece) }
    standing and (all[at - 1].foot == "" or lexicon.is_listed(piece + all[at - 1].foot))
  } else {
    standing = all[at].top == "" or lexicon.is_listed(all[at].top + piece)
    if at == all.size - 1 { return standing and lexicon.is_listed(piece) }
    standing and (all[at + 1].top == "" or lexicon.is_listed(all[at + 1].top + piece))
  }
}

// Whether a standing leg and a slid one spell the same word, with none of their pieces blank.
spec fn are_alike(legs: [Leg], standing: Int, slid: Int) -> Bool {
  require 0 <= standing < legs.size and 0 <= slid <= legs.size

  top = if slid < legs.size { legs[slid].top } else { "" }
  foot = if slid > 0 { legs[slid - 1].foot } else { "" }
  is_whole = legs[standing].top != ""
    and legs[standing].foot != ""
    and (slid == legs.size or top != "")
    and (slid == 0 or foot != "")
  is_whole and legs[standing].top + legs[standing].foot == top + foot
}

// Neither of the two words that the piece would make is in the other pose too.
spec fn repeats_no_word(draft: Draft, spot: Spot, piece: Piece) -> Bool {
  legs = draft.with_piece(spot, piece).legs
  slid = if spot.side == :top { spot.leg } else { spot.leg + 1 }
  (every other in 0..=legs.size { not are_alike(legs, spot.leg, other) })
    and every other in 0..legs.size { not are_alike(legs, other, slid) }
}

spec fn fits(draft: Draft, spot: Spot, piece: Piece) -> Bool {
  piece != ""
    and satisfies_both_partners(draft, spot, piece)
    and repeats_no_word(draft, spot, piece)
}

spec fn has_no_blank_partner(draft: Draft, spot: Spot) -> Bool {
  (all, at) = (draft.legs, spot.leg)
  match spot.side {
    :top => all[at].foot != "" and (at == 0 or all[at - 1].foot != "")
    :foot => all[at].top != "" and (at == all.size - 1 or all[at + 1].top != "")
  }
}

// Returns up to `limit` pieces, liveliest first, but after `lead` and any that begin with it.
pub fn suggestions(
  joints: Joints,
  draft: Draft,
  spot: Spot,
  lead: Str,
  limit: Size,
) -> List<Piece> {
  require spot.leg < draft.legs.size
  claim result.size <= limit and every piece in result { fits(draft, spot, piece) }

  // Between chosen partners, a piece that fits is only left out of a list that's full.
  claim if has_no_blank_partner(draft, spot) and result.size < limit {
    every piece: Piece {
      if fits(draft, spot, piece) { result.has(piece) }
    }
  }

  behind = Lookahead(joints, draft, spot, -1)
  ahead = Lookahead(joints, draft, spot, 1)
  var offered = List<Piece>()
  proposed = ranked(joints, behind, ahead, lead)
  prove every piece: Piece {
    if has_no_blank_partner(draft, spot)
        and piece != ""
        and satisfies_both_partners(draft, spot, piece) {
      proposed.has(piece)
    }
  } by {
    is_in_the_index(joints, draft, spot, piece)
  }

  for seen, piece in proposed {
    invariant offered.size <= limit and every other in offered { fits(draft, spot, other) }
    invariant if has_no_blank_partner(draft, spot) {
      every earlier in 0..seen {
        if fits(draft, spot, proposed[earlier]) { offered.has(proposed[earlier]) }
      }
    }

    if offered.size == limit { break }
    if not check_fit(draft, spot, piece) { continue }
    if leads_on(joints, behind, ahead, draft.with_piece(spot, piece)) { offered.push(piece) }
  }

  offered
}

// This works out `fits` from the marks that the player would see.
fn check_fit(draft: Draft, spot: Spot, piece: Piece) -> Bool {
  require spot.leg < draft.legs.size
  claim result == fits(draft, spot, piece)

  piece != "" and draft.with_piece(spot, piece).is_sound_at(spot)
}

proof fn is_in_the_index(joints: Joints, draft: Draft, spot: Spot, piece: Piece) {
  require spot.leg < draft.legs.size and has_no_blank_partner(draft, spot)
  require piece != "" and satisfies_both_partners(draft, spot, piece)
  claim goes_with(joints, chain_of(draft), spot.link() - 1, joints.number_of(piece))
  claim goes_with(joints, chain_of(draft), spot.link() + 1, joints.number_of(piece))

  (all, at) = (draft.legs, spot.leg)
  if spot.side == :top {
    are_partners(joints, piece, all[at].foot)
    if at > 0 { are_partners(joints, piece, all[at - 1].foot) }
  } else {
    are_partners(joints, all[at].top, piece)
    if at < all.size - 1 { are_partners(joints, all[at + 1].top, piece) }
  }
}

// The word that a piece would make in one pose, or none while its partner there is blank.
pub fn word_made(draft: Draft, spot: Spot, piece: Piece, pose: Pose) -> Text? {
  tried = draft.with_piece(spot, piece)
  place = spot.place_in(pose)
  if tried.verdict(pose, place) == :open { none } else { tried.legs_in(pose)[place].word() }
}

fn ranked(joints: Joints, behind: Lookahead, ahead: Lookahead, lead: Str) -> List<Piece> {
  claim every number, piece in joints.pieces() {
    if behind.allows(number) and ahead.allows(number) { result.has(piece) }
  }

  var entries = List<(Bool, Bool, Int, Piece)>()
  for number, piece in joints.pieces() {
    invariant every earlier in 0..number {
      if behind.allows(earlier) and ahead.allows(earlier) {
        any entry in entries { entry.3 == joints.pieces()[earlier] }
      }
    }

    if behind.dullness(number) is some(before) and ahead.dullness(number) is some(after) {
      entries.push((piece != lead, not piece.starts_with(lead), before + after, piece))
    }
  }

  entries.sort()
  entries.map(entry => entry.3)
}
