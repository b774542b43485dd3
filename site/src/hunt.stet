// Finds tricks that have some wanted words, one after another, until there are no more.
//
// It chooses pieces from the head to the tail, and only those that a route leads to.
import random { Rng }
import ./chains { Word, add_new, draft_from, word_at }
import ./draft { most_legs }
import ./joints { Joints, chain_of, side_at }
import ./legs { Piece }
import ./routes { Goal, Routes, unreachable, without }
import ./trick { Trick }
import ./variety { rarity, repeated_word_cost }

// Chance adds up to this much to each piece's cost, or the alphabet would break every tie.
const whim = 3

// A piece costs this much more at a link for each trick that has had it there.
const wear_of_use = 3

// And this much more if it led to nothing new, so that the next search doesn't go the same way.
const wear_of_failure = 20

// How many pieces a search may try before it first starts over.
const first_patience = 500

// A point of the search. It has chosen the pieces from `link` on, and `last` is the number of the
// one that's there. The `missing` words have yet to be made.
data Fork { link: Size, last: Size?, missing: List<Text> }

// Either the pieces that are left to choose, or some barred words that block every new way on.
type Outcome = found(List<Piece>) | blocked(List<Word>) | out_of_patience

pub type Hunt {
  routes: Routes,
  // The seed is fixed, so that the same words always find the same elephants.
  rng: Rng = random.new(1),
  // For each link, what each piece costs there for having been tried already.
  wear: List<List<Int>>,
  // Each word that the chain has made so far is barred from the other pose.
  barred: List<Word> = [],
  // What blocked each fork, since the search may come to the same one by millions of ways.
  dead_ends: Map<Fork, List<Word>> = Map(),
  tries_left: Int = 0,
}

pub fn Hunt.new(joints: Joints) -> Hunt {
  Hunt { routes: Routes(), wear: List.filled(2 * most_legs, List.filled(joints.pieces().size, 0)) }
}

// A trick on this many legs that has all the words, and isn't one of those that are known.
pub fn Hunt.another(
  edit self,
  joints: Joints,
  words: [Text],
  leg_count: Int,
  known: [Trick],
) -> Trick? {
  start = Fork { link: 2 * leg_count, last: none, missing: words }
  twins = known.map(trick => chain_of(trick.draft))

  // A word near the head may bar one that the tail needs, and it's slow to find that out by trying
  // all that could go between. So it starts over from other pieces, with more patience each time.
  var patience = first_patience
  loop {
    @tries_left = patience
    match @extend(joints, start, twins) {
      :found(chain) => return Trick.of(draft_from(chain)) else panic("the search keeps the rules")
      :blocked(_) => return none
      :out_of_patience => patience *= 2
    }
  }
}

// Steers later tricks away from this one's pieces. Their partners wear too, since a new piece that
// only leads to an old one would make much the same elephant.
pub fn Hunt.tire_of(edit self, joints: Joints, trick: Trick) {
  for link, piece in chain_of(trick.draft) {
    number = joints.number_of(piece) else panic("every piece of a trick has a number")
    @wear[link][number] += wear_of_use
    if link + 1 == @wear.size { break }
    for joint in joints.partners(number, side_at(link)) {
      @wear[link + 1][joint.partner] += wear_of_use
    }
  }
}

// `twins` are the known chains that have all the pieces that were chosen so far.
fn Hunt.extend(edit self, joints: Joints, fork: Fork, twins: [List<Piece>]) -> Outcome {
  last = if fork.last is some(number) { joints.pieces()[number] } else { "" }
  if fork.link == 0 {
    word = word_at(0, "", last)
    if not twins.is_empty() { return :blocked([]) }
    return if @barred.has(word) { :blocked([word]) } else { :found([]) }
  }

  link = fork.link - 1
  var choices = @choices_at(joints, fork, last), blockers = List<Word>()
  while choices.pop(is_cheaper) is some(choice) {
    piece = joints.pieces()[choice.number]
    word = word_at(fork.link, piece, last)
    next = Fork { link, last: choice.number, missing: without(fork.missing, word.text) }
    outcome = @step(joints, word, next, twins.filter(twin => twin[link] == piece))
    if outcome is :found(rest) { return :found(rest + [piece]) }
    @wear[link][choice.number] += wear_of_failure
    :blocked(words) = outcome else return :out_of_patience
    add_new(edit blockers, words)
  }

  :blocked(blockers)
}

// Makes `word`, and goes on from `next`.
fn Hunt.step(edit self, joints: Joints, word: Word, next: Fork, twins: [List<Piece>]) -> Outcome {
  repeat = Word { pose: word.pose.other(), text: word.text }
  if @dead_ends.get(next) is some(known)
      and known.all(other => other == repeat or @barred.has(other)) {
    return :blocked(known.filter(other => other != repeat))
  }

  if @barred.has(word) { return :blocked([word]) }
  if @tries_left == 0 { return :out_of_patience }
  @tries_left -= 1
  @barred.push(repeat)
  outcome = @extend(joints, next, twins)
  @barred.pop()
  :blocked(words) = outcome else return outcome

  // A twin only blocks her own way here, and the fork may be open to those that come by another.
  if twins.is_empty() { @dead_ends[next] = words }
  :blocked(words.filter(other => other != repeat))
}

data Choice { rank: Int, number: Size }

fn is_cheaper(a: Choice, b: Choice) -> Bool { a.rank < b.rank }

fn Hunt.choices_at(edit self, joints: Joints, fork: Fork, last: Piece) -> Heap<Choice> {
  link = fork.link - 1
  @routes.map_out(joints, Goal { link, words: fork.missing })
  for word in fork.missing {
    @routes.map_out(joints, Goal { link, words: without(fork.missing, word) })
  }

  partners = if fork.last is some(number) {
    joints.partners(number, side_at(fork.link))
  } else {
    joints.ends[..]
  }

  usual = @routes.row(Goal { link, words: fork.missing })
  var choices = List<Choice>()
  for joint in partners {
    made = word_at(fork.link, joints.pieces()[joint.partner], last).text
    cost = if fork.missing.has(made) {
      @routes.row(Goal { link, words: without(fork.missing, made) }).costs[joint.partner]
    } else {
      usual.costs[joint.partner]
    }

    if cost == unreachable { continue }
    repeats = if @barred.any(word => word.text == made) { repeated_word_cost } else { 0 }
    dullness = Int(cost) + joint.dullness + rarity(made) + repeats + @wear[link][joint.partner]
    choices.push(Choice { rank: dullness * 1000 + @rng.below(whim * 1000), number: joint.partner })
  }

  Heap.of(choices, is_cheaper)
}
