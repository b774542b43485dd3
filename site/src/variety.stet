// Which of the elephants that were found to show together. This only decides what comes first.
import ./chains { chain_of }
import ./joints { cut_dullness, word_dullness }
import ./lexicon
import ./trick { Trick }

// These are on the scale of dullness, where a plural or a tiny word costs 6.
const rare_word_cost = 6
pub const repeated_word_cost = 40
const near_twin_cost = 60
const shared_piece_cost = 2

pub spec fn are_different(tricks: [Trick]) -> Bool {
  every trick: Trick { tricks.count_of(trick) <= 1 }
}

// Takes them one at a time, each the best beside those that have been taken.
pub fn best_of(tricks: [Trick], count: Size) -> List<Trick> {
  claim result.size == min(count, tricks.size) and every trick in result { tricks.has(trick) }
  claim if tricks.size <= count {
    every trick in tricks { result.has(trick) }
  }

  claim if are_different(tricks) { are_different(result) }
  claim if are_different(tricks) and tricks.size > count {
    any trick in tricks { not result.has(trick) }
  }

  var left: List<Trick> = tricks, best = List<Trick>()
  while best.size < count {
    invariant best.size <= count and is_permutation(best + left, tricks)

    places = List.filled_by(left.size, place => place)
    cheapest = places.min_by(place => cost_among(left[place], best)) else break
    best.push(left.remove(cheapest))
  }

  prove if are_different(tricks) and left.size > 0 { tricks.has(left[0]) and not best.has(left[0]) }
  best
}

pub fn rarity(word: Str) -> Int {
  if lexicon.is_familiar(word) { 0 } else { rare_word_cost }
}

fn cost_among(trick: Trick, others: [Trick]) -> Int {
  cost_alone(trick) + others.sum(other => cost_beside(trick, other))
}

fn cost_alone(trick: Trick) -> Int {
  legs = trick.draft.legs_in(:standing) + trick.draft.legs_in(:slid)
  words = legs.map(leg => leg.word())
  dullness = legs.sum(leg => {
    is_end = leg.top == "" or leg.foot == ""
    if is_end { word_dullness(leg.word()) } else { cut_dullness(leg.word(), leg.top.size) }
  })

  dullness
    + words.sum(word => rarity(word))
    + (words.size - Set.of(words).size) * repeated_word_cost
}

fn cost_beside(trick: Trick, other: Trick) -> Int {
  (draft, others) = (trick.draft, chain_of(other.draft))
  differences = draft.spots().count(spot => draft.piece_at(spot) != other.draft.piece_at(spot))
  shared = chain_of(draft).count(piece => others.has(piece))
  shared * shared_piece_cost + if differences <= 1 { near_twin_cost } else { 0 }
}
