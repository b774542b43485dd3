// The pieces to offer for one spot. A fast search proposes them, and `suits` has the last word.
import ./draft { Draft, Pose, Spot }
import ./joints { Joints, chain_of, side_at }
import ./legs { Piece }
import ./lexicon

// A piece meets one partner in each pose. At the two ends of the elephant it's left alone instead,
// and a partner that's still blank can't object.
spec fn satisfies_both_partners(draft: Draft, spot: Spot, piece: Str) -> Bool {
  (all, at) = (draft.legs, spot.leg)
  if spot.side == :top {
    standing = all[at].foot == "" or lexicon.is_listed(piece + all[at].foot)
    if at == 0 { return standing and lexicon.is_listed(piece) }
    standing and (all[at - 1].foot == "" or lexicon.is_listed(piece + all[at - 1].foot))
  } else {
    standing = all[at].top == "" or lexicon.is_listed(all[at].top + piece)
    if at == all.size - 1 { return standing and lexicon.is_listed(piece) }
    standing and (all[at + 1].top == "" or lexicon.is_listed(all[at + 1].top + piece))
  }
}

// Returns up to `limit` pieces, liveliest first, but led by `typed` and any that begin with it.
pub fn suggestions(
  joints: Joints,
  draft: Draft,
  spot: Spot,
  typed: Str,
  limit: Size,
) -> List<Piece> {
  require spot.leg < draft.legs.size
  claim every piece in result { piece != "" and satisfies_both_partners(draft, spot, piece) }

  var offered = List<Piece>()
  for piece in candidates(joints, draft, spot, typed) {
    if offered.size < limit and suits(draft, spot, piece) { offered.push(piece) }
  }

  offered
}

fn suits(draft: Draft, spot: Spot, piece: Piece) -> Bool {
  require spot.leg < draft.legs.size
  claim if result { piece != "" and satisfies_both_partners(draft, spot, piece) }

  tried = draft.with_piece(spot, piece)
  piece != ""
    and tried.verdict(:standing, spot.place_in(:standing)) is :good | :open
    and tried.verdict(:slid, spot.place_in(:slid)) is :good | :open
}

// The word that a piece would make in one pose, or none while its partner there is blank.
pub fn word_made(draft: Draft, spot: Spot, piece: Piece, pose: Pose) -> Text? {
  tried = draft.with_piece(spot, piece)
  place = spot.place_in(pose)
  if tried.verdict(pose, place) == :open { none } else { tried.legs_in(pose)[place].word() }
}

fn candidates(joints: Joints, draft: Draft, spot: Spot, typed: Str) -> List<Piece> {
  chain = chain_of(draft)
  from_tail = reach(joints, chain, spot.link(), -1)
  from_head = reach(joints, chain, spot.link(), 1)

  var ranked = List<(Bool, Bool, Int, Piece)>()
  for number, piece in joints.pieces {
    if from_tail[number] is some(behind) and from_head[number] is some(ahead) {
      ranked.push((piece != typed, not piece.starts_with(typed), behind + ahead, piece))
    }
  }

  ranked.sort()
  ranked.map(entry => entry.3)
}

// Looks along the chain from `link`, in steps of `toward`, as far as the first chosen piece or the
// end. For each piece that could be at `link`, it gives the least dullness of the words on the
// way. The rest get none, so a piece isn't offered if the blanks beside it could never be filled.
fn reach(joints: Joints, chain: [Piece], link: Int, toward: Int) -> List<Int?> {
  var least = List<Int?>.filled(joints.pieces.size, none)
  next = link + toward
  if not (0 <= next < chain.size) {
    for end in joints.ends { least[end.partner] = end.dullness }
  } else if chain[next] != "" {
    chosen = joints.number_of(chain[next]) else return least
    for joint in joints.partners(chosen, side_at(next)) { least[joint.partner] = joint.dullness }
  } else {
    for number, beyond in reach(joints, chain, next, toward) {
      so_far = beyond else continue
      for joint in joints.partners(number, side_at(next)) {
        total = so_far + joint.dullness
        least[joint.partner] = min(total, least[joint.partner] else total)
      }
    }
  }

  least
}
