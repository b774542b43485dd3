// Why the search misses nothing. A rival is any trick that it might have found instead. The costs
// never rule one out, and a fork is only blocked if every rival through it makes a barred word. No
// word is barred at the first fork, so if that's blocked, no rival needs so few replacements.
part of finish

import ../chains { leads_back, never_turns_back, word_in }

// Whether a rival has a piece for each link of the player's chain, and no more.
spec fn is_same_size(wanted: [Piece], rival: Trick) -> Bool {
  wanted.size == 2 * rival.draft.legs.size
}

// How many of the player's pieces a rival replaces from `link` on.
spec fn lost_from(link: Int, wanted: [Piece], rival: Trick) -> Int {
  decreases wanted.size - link
  claim 0 <= result <= max(0, wanted.size - link)

  if not (0 <= link < wanted.size) { return 0 }
  lost_from(link + 1, wanted, rival)
    + if replaces(piece_in(rival, link), wanted[link]) { 1 } else { 0 }
}

// The same, for the last pieces of a chain that's still being put together.
spec fn spent_on(rest: [Piece], wanted: [Piece]) -> Int {
  if not (0 < rest.size <= wanted.size) { return 0 }
  spent_on(rest[1..], wanted)
    + if replaces(rest[0], wanted[wanted.size - rest.size]) { 1 } else { 0 }
}

spec fn completes(wanted: [Piece], fork: Fork, rest: [Piece]) -> Bool {
  fork.link + rest.size == wanted.size and spent_on(rest, wanted) <= fork.replacements
}

spec fn allows_for(joints: Joints, wanted: [Piece], link: Int, costs: [Int], rival: Trick) -> Bool {
  number = joints.number_of(piece_in(rival, link)) else return false
  number < costs.size
    and costs[number]
      <= lost_from(link, wanted, rival) * replacement_cost + (wanted.size - link) * most_dullness
}

// Whether the costs at this link are no more than any rival really pays.
spec fn allows_for_all(joints: Joints, wanted: [Piece], link: Int, costs: [Int]) -> Bool {
  every rival: Trick {
    if is_same_size(wanted, rival) { allows_for(joints, wanted, link, costs, rival) }
  }
}

// proofs/hunt.stet has its own `passes`, `blocks` and `blocks_step`, since its forks differ. Here
// the pieces before a fork have been chosen, so the words that block it come at its link or later.
// A rival passes it if she has the same last piece, and needs no more replacements than it allows.
spec fn passes(joints: Joints, wanted: [Piece], rival: Trick, fork: Fork) -> Bool {
  last = if fork.link == 0 { none } else { joints.number_of(piece_in(rival, fork.link - 1)) }
  is_same_size(wanted, rival)
    and fork.last == last
    and lost_from(fork.link, wanted, rival) <= fork.replacements
}

// Whether every rival that passes the fork goes on to make one of the words.
spec fn blocks(joints: Joints, wanted: [Piece], words: [Word], fork: Fork) -> Bool {
  every rival: Trick {
    if passes(joints, wanted, rival, fork) { makes_one_of(rival, words, fork.link, wanted.size) }
  }
}

// The same, for just the rivals that come to `next` by making `word`.
spec fn blocks_step(
  joints: Joints,
  wanted: [Piece],
  words: [Word],
  word: Word,
  next: Fork,
) -> Bool {
  require 0 < next.link <= wanted.size

  every rival: Trick {
    if passes(joints, wanted, rival, next) and word_in(rival, next.link - 1) == word {
      makes_one_of(rival, words, next.link - 1, wanted.size)
    }
  }
}

spec fn Search.is_sound(self, joints: Joints) -> Bool {
  @costs.size == @wanted.size
    and @wanted.size * most_dullness < replacement_cost
    and (every link in 0..@wanted.size { allows_for_all(joints, @wanted, link, @costs[link]) })
    and every fork, words in @bars.dead_ends { blocks(joints, @wanted, words, fork) }
}

// The pieces on either side of an inner one are both its partners, and they aren't the same.
proof fn has_two_partners(joints: Joints, rival: Trick, link: Int) {
  require 0 < link < 2 * rival.draft.legs.size - 1
  claim joints.number_of(piece_in(rival, link)) is some(number)
    and joints.partners(number, side_at(link)).size >= 2

  leads_back(joints, rival, link)
  is_among_choices(joints, rival, link + 1)
  never_turns_back(joints, rival, link)  // This is why those are two partners, and not one.
}

proof fn spent_is_lost(wanted: [Piece], chain: [Piece], trick: Trick, from: Int) {
  require chain.size == wanted.size and 0 <= from <= wanted.size
  require every link in 0..wanted.size { piece_in(trick, link) == chain[link] }
  decreases wanted.size - from
  claim spent_on(chain[from..], wanted) == lost_from(from, wanted, trick)

  if from < wanted.size { spent_is_lost(wanted, chain, trick, from + 1) }
}

// Counting along the chain comes to the same as counting leg by leg.
proof fn lost_by_legs(draft: Draft, wanted: [Piece], rival: Trick, count: Int) {
  require wanted == chain_of(draft)
    and is_same_size(wanted, rival)
    and 0 <= count <= draft.legs.size
  claim lost_from(0, wanted, rival)
    == pieces_lost(draft.legs[..count], rival.draft.legs) + lost_from(2 * count, wanted, rival)

  if count > 0 { lost_by_legs(draft, wanted, rival, count - 1) }
}
