// Turns any draft into a trick, by filling its blanks and replacing as few pieces as it can.
import random { Rng }
import ./draft { Draft, Pose }
import ./joints { Joint, Joints, chain_of, side_at }
import ./legs { Leg, Piece }
import ./trick { Trick }

// Replacing one of the player's pieces costs more than a whole chain of dull words does.
const replacement_cost = 1000
const impossible = 1_000_000

// Chance adds up to this much to each piece's cost, so that no two elephants come out alike.
const whim = 4

pub fn finish(joints: Joints, draft: Draft, seed: Int) -> Trick? {
  claim if result is some(trick) { trick.draft.legs.size == draft.legs.size }

  wanted = chain_of(draft)
  var search = Search { costs: costs_ahead(joints, wanted), wanted, rng: random.new(seed) }
  for replacements in 0..=search.wanted.size {
    if search.extend(joints, Fork { link: 0, last: none, replacements }) is :found(chain) {
      return Trick.of(draft_from(chain))
    }
  }

  none
}

fn replaces(piece: Piece, wanted: Piece) -> Bool { wanted != "" and piece != wanted }

// For each link of the chain and each piece, the least that it costs to put that piece there and
// go on to the end.
fn costs_ahead(joints: Joints, wanted: [Piece]) -> List<List<Int>> {
  var costs = List<List<Int>>()
  for link in reverse 0..wanted.size {
    var here = List.filled(joints.pieces().size, impossible)
    if costs.first() is some(next) {
      for number in 0..here.size {
        for joint in joints.partners(number, side_at(link)) {
          here[number] = min(here[number], joint.dullness + next[joint.partner])
        }
      }
    } else {
      for end in joints.ends { here[end.partner] = end.dullness }
    }

    for number, piece in joints.pieces() {
      if replaces(piece, wanted[link]) { here[number] += replacement_cost }
    }

    costs.insert(0, here)
  }

  costs
}

// A point of the search: the link to fill, the number of the piece before it, and how many more of
// the player's pieces may be replaced.
data Fork { link: Size, last: Size?, replacements: Int }

data Word { pose: Pose, text: Text }

// Either the rest of a chain, or some barred words that between them block every way on.
type Outcome = found(List<Piece>) | blocked(List<Word>)

type Search {
  wanted: List<Piece>,
  costs: List<List<Int>>,
  rng: Rng,
  // Each word that the chain has made so far is barred from the other pose.
  barred: List<Word> = [],
  // The costs don't foresee a repeated word, so a search may have to back up. It remembers what
  // blocked each fork, since it may come to the same one by millions of ways.
  dead_ends: Map<Fork, List<Word>> = Map(),
}

fn Search.extend(edit self, joints: Joints, fork: Fork) -> Outcome {
  claim @wanted == old @wanted
  claim if result is :found(rest) { fork.link + rest.size == @wanted.size }

  link = fork.link
  last = if fork.last is some(number) { joints.pieces()[number][..] } else { "" }
  if link == @wanted.size {
    word = word_at(link, last, "")
    return if @barred.has(word) { :blocked([word]) } else { :found([]) }
  }

  choices = if fork.last is some(number) {
    joints.partners(number, side_at(link - 1))
  } else {
    joints.ends[..]
  }

  var blockers = List<Word>()
  for number in best_first(choices, @costs[link], fork.replacements, edit @rng) {
    piece = joints.pieces()[number]
    spent = if replaces(piece, @wanted[link]) { 1 } else { 0 }
    next = Fork { link: link + 1, last: number, replacements: fork.replacements - spent }
    match @step(joints, word_at(link, last, piece), next) {
      :found(rest) => return :found([piece] + rest)
      :blocked(words) => for word in words {
        if not blockers.has(word) { blockers.push(word) }
      }
    }
  }

  :blocked(blockers)
}

// Makes `word`, and goes on from `next`.
fn Search.step(edit self, joints: Joints, word: Word, next: Fork) -> Outcome {
  claim @wanted == old @wanted
  claim if result is :found(rest) { next.link + rest.size == @wanted.size }

  repeat = Word { pose: word.pose.other(), text: word.text }

  // This comes before the test of `word`, so that a word isn't blamed for a way that led nowhere.
  if @dead_ends.get(next) is some(known)
      and known.all(other => other == repeat or @barred.has(other)) {
    return :blocked(known.filter(other => other != repeat))
  }

  if @barred.has(word) { return :blocked([word]) }
  @barred.push(repeat)
  outcome = @extend(joints, next)
  @barred.pop()
  :blocked(words) = outcome else return outcome
  @dead_ends[next] = words
  :blocked(words.filter(other => other != repeat))
}

fn best_first(choices: [Joint], costs: [Int], replacements: Int, edit rng: Rng) -> List<Size> {
  var ranked = List<(Int, Size)>()
  for joint in choices {
    cost = costs[joint.partner]
    if cost / replacement_cost > replacements { continue }

    // The part after the thousands breaks ties, which would otherwise go by the alphabet.
    ranked.push(((cost + joint.dullness) * 1000 + rng.below(whim * 1000), joint.partner))
  }

  ranked.sort()
  ranked.map(entry => entry.1)
}

// The word that the piece at `link` makes with the one before it. Past either end, a piece is "".
fn word_at(link: Int, before: Str, piece: Str) -> Word {
  match side_at(link) {
    :top => Word { pose: :slid, text: piece + before }
    :foot => Word { pose: :standing, text: before + piece }
  }
}

fn draft_from(chain: [Piece]) -> Draft {
  Draft {
    legs: List.filled_by(chain.size / 2, i => Leg { top: chain[2 * i], foot: chain[2 * i + 1] }),
  }
}

// The pieces that the player had chosen, and that are no longer where they put them.
pub spec fn pieces_lost(before: [Leg], after: [Leg]) -> Int {
  legs = range_list(0, before.size)
  legs.count(i => before[i].top != "" and after[i].top != before[i].top)
    + legs.count(i => before[i].foot != "" and after[i].foot != before[i].foot)
}

// How many of the player's pieces are different in the trick. Filling a blank doesn't count.
pub fn replaced_count(draft: Draft, trick: Trick) -> Int {
  proved require trick.draft.legs.size == draft.legs.size
  claim result == pieces_lost(draft.legs, trick.draft.legs)

  var count = 0
  for place, leg in draft.legs {
    if replaces(trick.draft.legs[place].top, leg.top) { count += 1 }
    if replaces(trick.draft.legs[place].foot, leg.foot) { count += 1 }
  }

  count
}
