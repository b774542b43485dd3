// Turns any draft into a trick, by filling its blanks and replacing as few pieces as it can.
//
// It chooses pieces from the tail to the head, and stops at its first trick.
import random { Rng }
import ./bars { Bars, makes_one_of, without_repeat }
import ./chains {
  Word, add_new, chain_of, draft_from, is_among_choices, piece_in, side_at, word_at,
}
import ./draft { Draft }
import ./joints { Joint, Joints, most_dullness }
import ./legs { Leg, Piece, Side }
import ./trick { Trick }

part proofs/finish

// Replacing one of the player's pieces costs more than a whole chain of dull words does.
const replacement_cost = 1000
const impossible = 1_000_000

// Chance adds up to this much to each piece's cost, so that two elephants are seldom alike.
const whim = 4

pub fn finish(joints: Joints, draft: Draft, seed: Int) -> Trick? {
  claim if result is some(trick) { trick.draft.legs.size == draft.legs.size }

  // It only comes back empty-handed if the words make no trick of this size at all.
  claim if result is none {
    every rival: Trick { rival.draft.legs.size != draft.legs.size }
  }

  // No trick on as many legs would have kept more of the player's pieces.
  claim if result is some(trick) {
    every rival: Trick {
      if rival.draft.legs.size == draft.legs.size {
        pieces_lost(draft.legs, trick.draft.legs) <= pieces_lost(draft.legs, rival.draft.legs)
      }
    }
  }

  wanted = chain_of(draft)
  var search = Search {
    costs: costs_ahead(joints, wanted),
    wanted: copy wanted,
    rng: random.new(seed),
  }

  for replacements in 0..=search.wanted.size {
    invariant every rival: Trick {
      if is_same_size(wanted, rival) { lost_from(0, wanted, rival) >= replacements }
    }

    if search.extend(joints, Fork { link: 0, last: none, replacements }) is :found(chain) {
      trick = Trick.of(draft_from(chain)) else panic("the search keeps the rules")
      proof spent_is_lost(wanted, chain, trick, 0)
      prove every rival: Trick {
        if is_same_size(wanted, rival) {
          lost_from(0, wanted, rival) == pieces_lost(draft.legs, rival.draft.legs)
        }
      } by {
        lost_by_legs(draft, wanted, rival, draft.legs.size)
      }

      return trick
    }
  }

  none
}

fn replaces(piece: Piece, wanted: Piece) -> Bool { wanted != "" and piece != wanted }

// For each link of the chain and each piece, the least that it costs to put that piece there and
// go on to the end.
fn costs_ahead(joints: Joints, wanted: [Piece]) -> List<List<Int>> {
  claim result.size == wanted.size
  claim every link in 0..wanted.size { allows_for_all(joints, wanted, link, result[link]) }

  var costs = List<List<Int>>()
  for link in reverse 0..wanted.size {
    invariant every later in link..wanted.size {
      allows_for_all(joints, wanted, later, costs[later - link])
    }

    onward = if costs.first() is some(next) {
      costs_by_way_of(joints, side_at(link), next)
    } else {
      costs_of_ending(joints)
    }

    here = List.filled_by(onward.size, number => {
      if has_to_repeat(joints, wanted, link, number) { return impossible }
      onward[number]
        + if replaces(joints.pieces()[number], wanted[link]) { replacement_cost } else { 0 }
    })

    prove every rival: Trick {
      if is_same_size(wanted, rival) { allows_for(joints, wanted, link, here, rival) }
    } by {
      is_among_choices(joints, rival, link + 1)
      if 0 < link < wanted.size - 1 { has_two_partners(joints, rival, link) }
    }

    costs.insert(0, here)
  }

  costs
}

// Between two others, a piece with just one partner would make the same word in both poses.
fn has_to_repeat(joints: Joints, wanted: [Piece], link: Int, number: Size) -> Bool {
  0 < link < wanted.size - 1 and joints.partners(number, side_at(link)).size < 2
}

fn costs_of_ending(joints: Joints) -> List<Int> {
  claim result.size == joints.pieces().size
  claim every end in joints.ends {
    end.partner < result.size and result[end.partner] <= most_dullness
  }

  var costs = List.filled(joints.pieces().size, impossible)
  for end in joints.ends { costs[end.partner] = end.dullness }
  costs
}

fn costs_by_way_of(joints: Joints, side: Side, next: [Int]) -> List<Int> {
  claim result.size == joints.pieces().size
  claim every number in 0..result.size {
    every joint in joints.partners(number, side) {
      joint.partner < next.size and result[number] <= next[joint.partner] + most_dullness
    }
  }

  List.filled_by(joints.pieces().size, number => least_cost(joints.partners(number, side), next))
}

fn least_cost(choices: [Joint], next: [Int]) -> Int {
  claim every joint in choices {
    joint.partner < next.size and result <= next[joint.partner] + most_dullness
  }

  var least = impossible
  for joint in choices { least = min(least, joint.dullness + next[joint.partner]) }
  least
}

// A point of the search: the link to fill, the number of the piece before it, and how many more of
// the player's pieces may be replaced.
data Fork { link: Size, last: Size?, replacements: Int }

// Either the rest of a chain, or some barred words that between them block every way on.
type Outcome = found(List<Piece>) | blocked(List<Word>)

type Search {
  wanted: List<Piece>,
  costs: List<List<Int>>,
  rng: Rng,
  // The costs don't foresee every repeated word, so a search may have to back up.
  bars: Bars<Fork> = Bars {},
}

fn Search.extend(edit self, joints: Joints, fork: Fork) -> Outcome {
  proved require @is_sound(joints) and fork.link <= @wanted.size and fork.replacements >= 0
  claim @is_sound(joints) and @wanted == old @wanted and @bars.words == old @bars.words
  claim if result is :found(rest) { completes(@wanted, fork, rest) }
  claim if result is :blocked(words) {
    words.all(word => @bars.words.has(word)) and blocks(joints, @wanted, words, fork)
  }

  link = fork.link
  last = if fork.last is some(number) { joints.pieces()[number] } else { "" }
  if link == @wanted.size {
    word = word_at(link, last, "")
    return if @bars.words.has(word) { :blocked([word]) } else { :found([]) }
  }

  choices = if fork.last is some(number) {
    joints.partners(number, side_at(link - 1))
  } else {
    joints.ends[..]
  }

  var blockers = List<Word>()
  ranked = best_first(choices, @costs[link], fork.replacements, edit @rng)
  prove every rival: Trick {
    if passes(joints, @wanted, rival, fork) {
      joints.number_of(piece_in(rival, link)) is some(number) and ranked.has(number)
    }
  } by {
    is_among_choices(joints, rival, link)
    prove allows_for_all(joints, @wanted, link, @costs[link])
    prove allows_for(joints, @wanted, link, @costs[link], rival)
  }

  for tried, number in ranked {
    invariant @is_sound(joints) and @wanted == old @wanted and @bars.words == old @bars.words
    invariant blockers.all(word => @bars.words.has(word))
    invariant every rival: Trick {
      every earlier in 0..tried {
        if passes(joints, @wanted, rival, fork)
            and joints.number_of(piece_in(rival, link)) == ranked[earlier] {
          makes_one_of(rival, blockers, link, @wanted.size)
        }
      }
    }

    piece = joints.pieces()[number]
    spent = if replaces(piece, @wanted[link]) { 1 } else { 0 }
    if spent > fork.replacements { continue }
    next = Fork { link: link + 1, last: number, replacements: fork.replacements - spent }
    match @step(joints, word_at(link, last, piece), next) {
      :found(rest) => return :found([piece] + rest)
      :blocked(words) => add_new(edit blockers, words)
    }

    if @bars.dead_ends.get(next) is some(words) and words.is_empty() {
      @price_out(joints, next, spent)
    }
  }

  :blocked(blockers)
}

// Nothing leads on from `next`, whatever is barred, so the piece before it costs more than was
// thought. Raising its cost saves ranking it again under each of its partners.
fn Search.price_out(edit self, joints: Joints, next: Fork, spent: Int) {
  proved require @is_sound(joints) and 0 < next.link <= @wanted.size
  proved require blocks(joints, @wanted, [], next)
  proved require next.last is some(number)
    and spent == if replaces(joints.pieces()[number], @wanted[next.link - 1]) { 1 } else { 0 }
  claim @is_sound(joints) and @wanted == old @wanted and @bars.words == old @bars.words

  number = next.last else return
  @costs[next.link - 1][number] = (spent + next.replacements + 1) * replacement_cost
}

// Makes `word`, and goes on from `next`.
fn Search.step(edit self, joints: Joints, word: Word, next: Fork) -> Outcome {
  proved require @is_sound(joints) and 0 < next.link <= @wanted.size and next.replacements >= 0
  claim @is_sound(joints) and @wanted == old @wanted and @bars.words == old @bars.words
  claim if result is :found(rest) { completes(@wanted, next, rest) }
  claim if result is :blocked(words) {
    words.all(other => @bars.words.has(other)) and blocks_step(joints, @wanted, words, word, next)
  }

  if @bars.against(word, next) is some(words) { return :blocked(words) }
  @bars.bar_repeat_of(word)
  outcome = @extend(joints, next)
  @bars.lift()
  :blocked(words) = outcome else return outcome
  @bars.dead_ends[next] = words
  :blocked(without_repeat(words, word))
}

fn best_first(choices: [Joint], costs: [Int], replacements: Int, edit rng: Rng) -> List<Size> {
  claim every joint in choices {
    joint.partner < costs.size
      and if costs[joint.partner] / replacement_cost <= replacements { result.has(joint.partner) }
  }

  var ranked = List<(Int, Size)>()
  for seen, joint in choices {
    invariant every earlier in choices[..seen] {
      earlier.partner < costs.size
        and if costs[earlier.partner] / replacement_cost <= replacements {
          any entry in ranked { entry.1 == earlier.partner }
        }
    }

    cost = costs[joint.partner]
    if cost / replacement_cost > replacements { continue }

    // The part after the thousands breaks ties, which would otherwise go by the alphabet.
    ranked.push(((cost + joint.dullness) * 1000 + rng.below(whim * 1000), joint.partner))
  }

  ranked.sort()
  ranked.map(entry => entry.1)
}

// The pieces that the player had chosen, and that are no longer where they put them.
pub spec fn pieces_lost(before: [Leg], after: [Leg]) -> Int {
  legs = range_list(0, before.size)
  legs.count(i => before[i].top != "" and after[i].top != before[i].top)
    + legs.count(i => before[i].foot != "" and after[i].foot != before[i].foot)
}

// How many of the player's pieces are different in the trick. Filling a blank doesn't count.
pub fn replaced_count(draft: Draft, trick: Trick) -> Int {
  proved require trick.draft.legs.size == draft.legs.size
  claim result == pieces_lost(draft.legs, trick.draft.legs)

  var count = 0
  for place, leg in draft.legs {
    if replaces(trick.draft.legs[place].top, leg.top) { count += 1 }
    if replaces(trick.draft.legs[place].foot, leg.foot) { count += 1 }
  }

  count
}
