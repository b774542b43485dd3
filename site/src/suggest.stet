// The pieces to offer for one spot. A fast search proposes them, and `suits` has the last word.
import ./draft { Draft, Pose, Spot }
import ./joints { Joints }
import ./legs { Piece }
import ./lexicon
import ./lookahead { Lookahead }

// A piece meets one partner in each pose. At the two ends of the elephant it's left alone instead,
// and a partner that's still blank can't object.
spec fn satisfies_both_partners(draft: Draft, spot: Spot, piece: Str) -> Bool {
  (all, at) = (draft.legs, spot.leg)
  if spot.side == :top {
    standing = all[at].foot == "" or lexicon.is_listed(piece + all[at].foot)
    if at == 0 { return standing and lexicon.is_listed(piece) }
    standing and (all[at - 1].foot == "" or lexicon.is_listed(piece + all[at - 1].foot))
  } else {
    standing = all[at].top == "" or lexicon.is_listed(all[at].top + piece)
    if at == all.size - 1 { return standing and lexicon.is_listed(piece) }
    standing and (all[at + 1].top == "" or lexicon.is_listed(all[at + 1].top + piece))
  }
}

// Returns up to `limit` pieces, liveliest first, but after `lead` and any that begin with it.
pub fn suggestions(
  joints: Joints,
  draft: Draft,
  spot: Spot,
  lead: Str,
  limit: Size,
) -> List<Piece> {
  require spot.leg < draft.legs.size
  claim every piece in result { piece != "" and satisfies_both_partners(draft, spot, piece) }

  behind = Lookahead(joints, draft, spot, -1)
  ahead = Lookahead(joints, draft, spot, 1)
  var offered = List<Piece>()
  for piece in ranked(joints, behind, ahead, lead) {
    if offered.size == limit { break }
    if not suits(draft, spot, piece) { continue }
    tried = draft.with_piece(spot, piece)
    if behind.leads_on(joints, tried) and ahead.leads_on(joints, tried) { offered.push(piece) }
  }

  offered
}

fn suits(draft: Draft, spot: Spot, piece: Piece) -> Bool {
  require spot.leg < draft.legs.size
  claim if result { piece != "" and satisfies_both_partners(draft, spot, piece) }

  piece != "" and draft.with_piece(spot, piece).is_sound_at(spot)
}

// The word that a piece would make in one pose, or none while its partner there is blank.
pub fn word_made(draft: Draft, spot: Spot, piece: Piece, pose: Pose) -> Text? {
  tried = draft.with_piece(spot, piece)
  place = spot.place_in(pose)
  if tried.verdict(pose, place) == :open { none } else { tried.legs_in(pose)[place].word() }
}

fn ranked(joints: Joints, behind: Lookahead, ahead: Lookahead, lead: Str) -> List<Piece> {
  var entries = List<(Bool, Bool, Int, Piece)>()
  for number, piece in joints.pieces() {
    if behind.dullness(number) is some(before) and ahead.dullness(number) is some(after) {
      entries.push((piece != lead, not piece.starts_with(lead), before + after, piece))
    }
  }

  entries.sort()
  entries.map(entry => entry.3)
}
