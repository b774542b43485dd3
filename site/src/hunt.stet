// Finds tricks that have some wanted words and no unwanted one, until there are no more.
//
// It chooses pieces from the head to the tail, and only those that a route leads to.
import random { Rng }
import ./bars { Bars, makes_one_of, without_repeat }
import ./chains { Word, add_new, chain_of, draft_from, has_by, piece_in, side_at, word_at, word_in }
import ./draft { most_legs }
import ./joints { Joints }
import ./legs { Piece, slide }
import ./routes { Goal, Routes, meets, unreachable, without }
import ./trick { Trick }
import ./variety { rarity, repeated_word_cost }

part proofs/hunt

// Chance adds up to this much to each piece's cost, or the alphabet would break every tie.
const whim = 3

// A piece costs this much more at a link for each trick that has had it there.
const wear_of_use = 3

// And this much more if it led to nothing new, so that the next search doesn't go the same way.
const wear_of_failure = 20

// How many pieces a search may try before it first starts over.
const first_patience = 500

// A point of the search. It has chosen the pieces from `link` on, and `last` is the number of the
// one that's there. The `missing` words have yet to be made.
data Fork { link: Size, last: Size?, missing: List<Text> }

// Either the pieces that are left to choose, or some barred words that block every new way on.
type Outcome = found(List<Piece>) | blocked(List<Word>) | out_of_patience

pub type Hunt {
  routes: Routes,
  // The seed is fixed, so that the same words always find the same elephants.
  rng: Rng = random.new(1),
  // For each link, what each piece costs there for having been tried already.
  wear: List<List<Int>>,
  // The routes don't foresee every repeated word, so a search may have to back up.
  bars: Bars<Fork> = Bars {},
  // The ways on from each fork. Hundreds of known chains may come to one, and it may have thousands
  // of partners to look through.
  ways: Map<Fork, List<Way>> = Map(),
  tries_left: Int = 0,
}

pub fn Hunt.new(joints: Joints, unwanted: [Text] = []) -> Hunt {
  claim result.is_ready(joints) and result.unwanted() == unwanted

  Hunt {
    routes: Routes(joints, unwanted),
    wear: List.filled(2 * most_legs, List.filled(joints.pieces().size, 0)),
  }
}

pub fn Hunt.unwanted(self) -> [Text] { @routes.unwanted.words[..] }

// She has a word if it's a whole leg in either pose.
pub spec fn has_all(trick: Trick, words: [Text]) -> Bool {
  every word in words {
    (any leg in trick.draft.legs { leg.word() == word })
      or any leg in slide(trick.draft.legs) { leg.word() == word }
  }
}

pub spec fn has_none(trick: Trick, words: [Text]) -> Bool {
  (every leg in trick.draft.legs { not words.has(leg.word()) })
    and every leg in slide(trick.draft.legs) { not words.has(leg.word()) }
}

pub spec fn suits(trick: Trick, words: [Text], unwanted: [Text], leg_count: Int) -> Bool {
  trick.draft.legs.size == leg_count and has_all(trick, words) and has_none(trick, unwanted)
}

// A trick on this many legs that has all the words and no unwanted one, and isn't known.
pub fn Hunt.another(
  edit self,
  joints: Joints,
  words: [Text],
  leg_count: Int,
  known: [Trick],
) -> Trick? {
  proved require @is_ready(joints) and every trick in known { trick.draft.legs.size == leg_count }
  claim @is_ready(joints) and @unwanted() == old @unwanted()
  claim if result is some(trick) {
    suits(trick, words, @unwanted(), leg_count) and not known.has(trick)
  }

  claim if result is none {
    every rival: Trick {
      if suits(rival, words, @unwanted(), leg_count) { known.has(rival) }
    }
  }

  start = Fork { link: 2 * leg_count, last: none, missing: words }
  twins = known.map(trick => chain_of(trick.draft))

  // A word near the head may bar one that the tail needs, and it's slow to find that out by trying
  // all that could go between. So it starts over from other pieces, with more patience each time.
  var patience = first_patience
  loop {
    @tries_left = patience
    match @extend(joints, start, twins) {
      :found(chain) => return checked(chain, words, @unwanted(), leg_count, known)
      :blocked(_) => break
      :out_of_patience => patience *= 2
    }
  }

  prove every rival: Trick {
    if suits(rival, words, @unwanted(), leg_count) { known.has(rival) }
  } by {
    sets_out(joints, rival, words, @unwanted())
    is_known(rival, known, twins)
  }

  none
}

fn checked(
  chain: [Piece],
  words: [Text],
  unwanted: [Text],
  leg_count: Int,
  known: [Trick],
) -> Trick {
  claim suits(result, words, unwanted, leg_count) and not known.has(result)

  trick = Trick.of(draft_from(chain)) else panic("the search keeps the rules")
  (standing, slid) = (trick.draft.legs, slide(trick.draft.legs))
  has_words = words.all(
    word => standing.any(leg => leg.word() == word) or slid.any(leg => leg.word() == word)
  )
  has_unwanted =
    standing.any(leg => unwanted.has(leg.word())) or slid.any(leg => unwanted.has(leg.word()))
  if not has_words or has_unwanted or standing.size != leg_count or known.has(trick) {
    panic("the search finds what it was asked for")
  }

  trick
}

// Steers later tricks away from this one's pieces. Their partners wear too, since a new piece that
// only leads to an old one would make much the same elephant.
pub fn Hunt.tire_of(edit self, joints: Joints, trick: Trick) {
  claim identical(self, Hunt { ..old self, wear: @wear })

  for link, piece in chain_of(trick.draft) {
    number = joints.number_of(piece) else panic("every piece of a trick has a number")
    @wear[link][number] += wear_of_use
    if link + 1 == @wear.size { break }
    for joint in joints.partners(number, side_at(link)) {
      @wear[link + 1][joint.partner] += wear_of_use
    }
  }
}

// `twins` are the known chains that have all the pieces that were chosen so far.
fn Hunt.extend(edit self, joints: Joints, fork: Fork, twins: [List<Piece>]) -> Outcome {
  proved require @is_sound(joints)
  claim @is_sound(joints) and @bars.words == old @bars.words and @unwanted() == old @unwanted()
  claim if result is :blocked(words) {
    words.all(word => @bars.words.has(word)) and blocks(joints, @unwanted(), words, fork, twins)
  }

  last = if fork.last is some(number) { joints.pieces()[number] } else { "" }
  if fork.link == 0 {
    word = word_at(0, "", last)
    prove every rival: Trick {
      if passes(joints, @unwanted(), rival, fork) { word_in(rival, 0) == word }
    }

    if not twins.is_empty() { return :blocked([]) }
    return if @bars.words.has(word) { :blocked([word]) } else { :found([]) }
  }

  link = fork.link - 1
  var choices = @choices_at(joints, fork, last), blockers = List<Word>()
  while choices.pop(is_cheaper) is some(choice) {
    invariant @is_sound(joints)
      and @bars.words == old @bars.words
      and @unwanted() == old @unwanted()
    invariant blockers.all(word => @bars.words.has(word))
    invariant every rival: Trick {
      if passes(joints, @unwanted(), rival, fork) {
        has_choice(choices.items(), joints.number_of(piece_in(rival, link)))
          or makes_one_of(rival, blockers, 0, fork.link)
          or is_among(rival, twins, fork.link)
      }
    }

    piece = joints.pieces()[choice.number]
    word = word_at(fork.link, piece, last)
    next = Fork { link, last: choice.number, missing: without(fork.missing, word.text) }
    closer = twins.filter(twin => twin[link] == piece)
    outcome = @step(joints, word, next, closer)
    if outcome is :found(rest) { return :found(rest + [piece]) }
    @wear[link][choice.number] += wear_of_failure
    :blocked(words) = outcome else return :out_of_patience
    add_new(edit blockers, words)
    prove every rival: Trick {
      if passes(joints, @unwanted(), rival, fork)
          and joints.number_of(piece_in(rival, link)) == choice.number {
        makes_one_of(rival, blockers, 0, fork.link) or is_among(rival, twins, fork.link)
      }
    } by {
      goes_on(joints, @unwanted(), rival, fork, last, choice.number, next.missing)
      prove passes(joints, @unwanted(), rival, next)
      prove if is_among(rival, closer, link) { is_among(rival, twins, fork.link) }
    }
  }

  prove blocks(joints, @unwanted(), blockers, fork, twins)
  :blocked(blockers)
}

// Makes `word`, and goes on from `next`. Unlike the step in finish.stet, this one can run out of
// patience, and has known tricks to pass over.
fn Hunt.step(edit self, joints: Joints, word: Word, next: Fork, twins: [List<Piece>]) -> Outcome {
  proved require @is_sound(joints)
  claim @is_sound(joints) and @bars.words == old @bars.words and @unwanted() == old @unwanted()
  claim if result is :blocked(words) {
    words.all(other => @bars.words.has(other))
      and blocks_step(joints, @unwanted(), words, word, next, twins)
  }

  if @bars.against(word, next) is some(words) { return :blocked(words) }
  if @tries_left == 0 { return :out_of_patience }
  @tries_left -= 1
  @bars.bar_repeat_of(word)
  outcome = @extend(joints, next, twins)
  @bars.lift()
  :blocked(words) = outcome else return outcome

  // A twin only blocks her own way here, and the fork may be open to those that come by another.
  if twins.is_empty() { @bars.dead_ends[next] = words }
  :blocked(without_repeat(words, word))
}

// A piece that a route leads to, the word that it makes, and the least dullness from there on.
data Way { number: Size, made: Text, dullness: Int }

data Choice { rank: Int, number: Size }

fn is_cheaper(a: Choice, b: Choice) -> Bool { a.rank < b.rank }

fn Hunt.choices_at(edit self, joints: Joints, fork: Fork, last: Piece) -> Heap<Choice> {
  proved require @is_sound(joints) and fork.link > 0
  proved require last == if fork.last is some(number) { joints.pieces()[number] } else { "" }
  claim @is_sound(joints) and @bars.words == old @bars.words and @unwanted() == old @unwanted()
  claim every rival: Trick {
    if passes(joints, @unwanted(), rival, fork) {
      has_choice(result.items(), joints.number_of(piece_in(rival, fork.link - 1)))
    }
  }

  if not @ways.has(fork) { @ways[fork] = ways_on(edit @routes, joints, fork, last) }
  ways = @ways.get(fork) else panic("they were just found")
  var choices = List<Choice>()
  for done, way in ways {
    invariant every earlier in ways[..done] { has_choice(choices, earlier.number) }

    repeats = if @bars.words.any(word => word.text == way.made) { repeated_word_cost } else { 0 }
    cost = way.dullness + repeats + @wear[fork.link - 1][way.number]
    choices.push(Choice { rank: cost * 1000 + @rng.below(whim * 1000), number: way.number })
  }

  Heap.of(choices, is_cheaper)
}

fn ways_on(edit routes: Routes, joints: Joints, fork: Fork, last: Piece) -> List<Way> {
  proved require routes.are_sound(joints) and fork.link > 0
  proved require last == if fork.last is some(number) { joints.pieces()[number] } else { "" }
  claim routes.are_sound(joints) and routes.unwanted == old routes.unwanted
  claim are_all_ways(joints, routes.unwanted.words, result, fork)

  link = fork.link - 1
  routes.map_out(joints, Goal { link, words: fork.missing })
  for word in fork.missing {
    routes.map_out(joints, Goal { link, words: without(fork.missing, word) })
  }

  partners = if fork.last is some(number) {
    joints.partners(number, side_at(fork.link))
  } else {
    joints.ends[..]
  }

  unwanted = routes.unwanted.words
  usual = routes.row(Goal { link, words: fork.missing })
  var ways = List<Way>()
  for done, joint in partners {
    invariant every rival: Trick {
      every earlier in partners[..done] {
        if passes(joints, unwanted, rival, fork)
            and joints.number_of(piece_in(rival, link)) == earlier.partner {
          any way in ways { way.number == earlier.partner }
        }
      }
    }

    made = word_at(fork.link, joints.pieces()[joint.partner], last).text
    cost = if fork.missing.has(made) {
      routes.row(Goal { link, words: without(fork.missing, made) }).costs[joint.partner]
    } else {
      usual.costs[joint.partner]
    }

    prove every rival: Trick {
      if passes(joints, unwanted, rival, fork)
          and joints.number_of(piece_in(rival, link)) == joint.partner {
        cost != unreachable and not unwanted.has(made)
      }
    } by {
      rest = if fork.missing.has(made) { without(fork.missing, made) } else { fork.missing }
      goes_on(joints, unwanted, rival, fork, last, joint.partner, rest)
    }

    if cost == unreachable or unwanted.has(made) { continue }
    dullness = Int(cost) + joint.dullness + rarity(made)
    ways.push(Way { number: joint.partner, made, dullness })
  }

  prove every rival: Trick {
    if passes(joints, unwanted, rival, fork) {
      any way in ways { joints.number_of(piece_in(rival, link)) == way.number }
    }
  } by {
    leads_back(joints, rival, fork.link)
  }

  ways
}
