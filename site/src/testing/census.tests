// A slow, plain way to list every elephant that has some words. It owes nothing to the searches:
// it puts each word in each place with each cut, and then tries all that could fill the blanks.
import ../draft { Draft, Spot }
import ../legs { Piece, Side }
import ../lexicon
import ../notation
import ../trick { Trick }
import ./drafts { all_words, trick_of }
import ./samples { Cuts }

// Returns their codes in order.
pub fn census(cuts: Cuts, words: [Text], leg_count: Int) -> List<Text> {
  var drafts: List<Draft> = [Draft.blank(leg_count)], codes = Set<Text>()
  for word in words { drafts = drafts.flat_map(draft => with_word(draft, word)) }
  for draft in drafts { fill(cuts, draft, edit codes) }
  var listed = List<Text>()
  for code in codes { listed.push(code) }
  listed.sorted()
}

// Those of the codes whose elephants have none of the unwanted words.
pub fn weeded(codes: [Text], unwanted: [Text]) -> List<Text> {
  codes.filter(code => not all_words(trick_of(code).draft).any(word => unwanted.has(word)))
}

fn with_word(draft: Draft, word: Str) -> List<Draft> {
  count = draft.legs.size
  var drafts = List<Draft>()
  for foot_leg in -1..count {
    for top_leg in max(foot_leg, 0)..=foot_leg + 1 {
      for cut in 0..=word.size {
        with_top = put(draft, top_leg, :top, word[..cut]) else continue
        drafts.push(put(with_top, foot_leg, :foot, word[cut..]) else continue)
      }
    }
  }

  drafts
}

// Past either end, only an empty piece will go.
fn put(draft: Draft, leg: Int, side: Side, piece: Str) -> Draft? {
  if not (0 <= leg < draft.legs.size) {
    return if piece == "" { draft } else { none }
  }

  spot = Spot { leg, side }
  if not (0 < piece.size < lexicon.longest_word) { return none }
  if draft.piece_at(spot) != "" and draft.piece_at(spot) != piece { return none }
  next = draft.with_piece(spot, piece)
  if next.is_sound_at(spot) { next } else { none }
}

fn fill(cuts: Cuts, draft: Draft, edit codes: Set<Text>) {
  if Trick.of(draft) is not none { codes.add(notation.write(draft)) }

  // Each blank has a list of pieces for each of its chosen partners, and the shortest is tried.
  spots = draft.spots()
  var pairs = List<(Spot, Piece)>()
  for link, spot in spots {
    for beside in [link - 1, link + 1] {
      partner = draft.piece_at(spots.get(beside) else continue)
      if draft.piece_at(spot) == "" and partner != "" { pairs.push((spot, partner)) }
    }
  }

  (spot, partner) = pairs.min_by(pair => pieces_for(cuts, pair.0, pair.1).size) else return
  for piece in pieces_for(cuts, spot, partner) {
    fill(cuts, put(draft, spot.leg, spot.side, piece) else continue, edit codes)
  }
}

fn pieces_for(cuts: Cuts, blank: Spot, partner: Str) -> List<Piece> {
  if blank.side == :top { return cuts.tops_over.get(partner) else [] }
  cuts.feet_under.get(partner) else []
}
