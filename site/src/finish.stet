// Turns any draft into a trick, by filling its blanks and replacing as few pieces as it can.
import random { Rng }
import ./draft { Draft }
import ./joints { Joint, Joints, chain_of, side_at }
import ./legs { Leg, Piece }
import ./trick { Trick }

// Replacing one of the player's pieces costs more than a whole chain of dull words does.
const replacement_cost = 1000
const impossible = 1_000_000

// Chance adds up to this much to each piece's cost, so that no two elephants come out alike.
const whim = 4

// The costs don't foresee a repeated word, so a search may have to back up. After this many steps
// it allows itself one more replacement and starts again.
const patience = 3000

pub fn finish(joints: Joints, draft: Draft, seed: Int) -> Trick? {
  claim if result is some(trick) { trick.draft.legs.size == draft.legs.size }

  wanted = chain_of(draft)
  var search = Search { costs: costs_ahead(joints, wanted), wanted, rng: random.new(seed) }
  for replacements in 0..=search.wanted.size {
    search.steps_left = patience
    if search.extend(joints, joints.ends, replacements) { return Trick.of(search.draft()) }
  }

  none
}

fn replaces(piece: Piece, wanted: Piece) -> Bool { wanted != "" and piece != wanted }

// For each link of the chain and each piece, the least that it costs to put that piece there and
// go on to the end.
fn costs_ahead(joints: Joints, wanted: [Piece]) -> List<List<Int>> {
  var costs = List<List<Int>>()
  for link in reverse 0..wanted.size {
    var here = List.filled(joints.pieces.size, impossible)
    if costs.first() is some(next) {
      for number in 0..here.size {
        for joint in joints.partners(number, side_at(link)) {
          here[number] = min(here[number], joint.dullness + next[joint.partner])
        }
      }
    } else {
      for end in joints.ends { here[end.partner] = end.dullness }
    }

    for number, piece in joints.pieces {
      if replaces(piece, wanted[link]) { here[number] += replacement_cost }
    }

    costs.insert(0, here)
  }

  costs
}

type Search {
  wanted: List<Piece>,
  costs: List<List<Int>>,
  rng: Rng,
  chain: List<Piece> = [],
  steps_left: Int = 0,
}

// Tries each of `choices` as the next piece. It leaves the chain as it was if none works out.
fn Search.extend(edit self, joints: Joints, choices: [Joint], replacements: Int) -> Bool {
  claim @wanted == old @wanted
  claim if result { @chain.size == @wanted.size }

  link = @chain.size
  if link == @wanted.size { return true }
  for number in @best_first(choices, replacements) {
    if @steps_left == 0 { return false }
    @steps_left -= 1
    piece = joints.pieces[number]
    left = if replaces(piece, @wanted[link]) { replacements - 1 } else { replacements }
    @chain.push(piece)
    if not @repeats() and @extend(joints, joints.partners(number, side_at(link)), left) {
      return true
    }

    @chain.pop()
  }

  false
}

fn Search.best_first(edit self, choices: [Joint], replacements: Int) -> List<Size> {
  var ranked = List<(Int, Size)>()
  for joint in choices {
    cost = @costs[@chain.size][joint.partner]
    if cost / replacement_cost > replacements { continue }

    // The part after the thousands breaks ties, which would otherwise go by the alphabet.
    ranked.push(((cost + joint.dullness) * 1000 + @rng.below(whim * 1000), joint.partner))
  }

  ranked.sort()
  ranked.map(entry => entry.1)
}

// Whether the newest piece completes a word that the other pose has too.
fn Search.repeats(self) -> Bool {
  words = words_along(@chain, is_whole: @chain.size == @wanted.size)
  for later in max(0, words.size - 2)..words.size {
    for earlier in 0..later {
      if (later - earlier) % 2 == 1 and words[earlier] == words[later] { return true }
    }
  }

  false
}

// The words of a chain, which belong to the slid pose and the standing pose by turns.
fn words_along(chain: [Piece], is_whole: Bool = false) -> List<Text> {
  var words: List<Text> = [chain[0]]
  for link in 1..chain.size {
    (before, piece) = (chain[link - 1], chain[link])
    words.push(if side_at(link) == :top { piece + before } else { before + piece })
  }

  if is_whole { words.push(chain[chain.size - 1]) }
  words
}

fn Search.draft(self) -> Draft {
  Draft {
    legs: List.filled_by(@chain.size / 2, i => Leg { top: @chain[2 * i], foot: @chain[2 * i + 1] }),
  }
}

// The pieces that the player had chosen, and that are no longer where they put them.
pub spec fn pieces_lost(before: [Leg], after: [Leg]) -> Int {
  legs = range_list(0, before.size)
  legs.count(i => before[i].top != "" and after[i].top != before[i].top)
    + legs.count(i => before[i].foot != "" and after[i].foot != before[i].foot)
}

// How many of the player's pieces are different in the trick. Filling a blank doesn't count.
pub fn replaced_count(draft: Draft, trick: Trick) -> Int {
  proved require trick.draft.legs.size == draft.legs.size
  claim result == pieces_lost(draft.legs, trick.draft.legs)

  var count = 0
  for place, leg in draft.legs {
    if replaces(trick.draft.legs[place].top, leg.top) { count += 1 }
    if replaces(trick.draft.legs[place].foot, leg.foot) { count += 1 }
  }

  count
}
