// Why the hunt misses nothing. The routes never rule a rival out, and a fork is only blocked if
// every rival through it makes a barred word or is known. No word is barred at the first fork, so
// if that's blocked, every rival is known.
part of hunt

import ../chains { avoids, has_the_rest_by, is_among_choices, leads_back, word_is_a_leg }

// proofs/finish.stet has its own `passes`, `blocks` and `blocks_step`, since its forks differ. Here
// the pieces from a fork on have been chosen, so the words that block it come at its link or
// earlier. A rival passes it if she has the same last piece, the missing words and no unwanted one.
spec fn passes(joints: Joints, unwanted: [Text], rival: Trick, fork: Fork) -> Bool {
  head = 2 * rival.draft.legs.size
  last = if fork.link == head { none } else { joints.number_of(piece_in(rival, fork.link)) }
  fork.link <= head
    and fork.last == last
    and has_by(rival, fork.missing, fork.link)
    and avoids(rival, unwanted)
}

// Whether her pieces before `link` are those of one of these chains.
spec fn is_among(rival: Trick, twins: [List<Piece>], link: Size) -> Bool {
  any twin in twins {
    every earlier in 0..link { twin.get(earlier) == piece_in(rival, earlier) }
  }
}

// Whether every rival that passes the fork makes one of the words, or else is known already, which
// can only happen in a hunt.
spec fn blocks(
  joints: Joints,
  unwanted: [Text],
  words: [Word],
  fork: Fork,
  twins: [List<Piece>],
) -> Bool {
  every rival: Trick {
    if passes(joints, unwanted, rival, fork) {
      makes_one_of(rival, words, 0, fork.link) or is_among(rival, twins, fork.link)
    }
  }
}

// The same, for just the rivals that come to `next` by making `word`.
spec fn blocks_step(
  joints: Joints,
  unwanted: [Text],
  words: [Word],
  word: Word,
  next: Fork,
  twins: [List<Piece>],
) -> Bool {
  every rival: Trick {
    if next.link < 2 * rival.draft.legs.size
        and passes(joints, unwanted, rival, next)
        and word_in(rival, next.link + 1) == word {
      makes_one_of(rival, words, 0, next.link + 1) or is_among(rival, twins, next.link)
    }
  }
}

spec fn are_all_ways(joints: Joints, unwanted: [Text], ways: [Way], fork: Fork) -> Bool {
  every rival: Trick {
    if passes(joints, unwanted, rival, fork) {
      any way in ways {
        joints.number_of(piece_in(rival, fork.link - 1)) == way.number
      }
    }
  }
}

spec fn Hunt.is_sound(self, joints: Joints) -> Bool {
  @routes.are_sound(joints)
    and (every fork, ways in @ways { are_all_ways(joints, @unwanted(), ways, fork) })
    and every fork, words in @bars.dead_ends { blocks(joints, @unwanted(), words, fork, []) }
}

pub spec fn Hunt.is_ready(self, joints: Joints) -> Bool {
  @is_sound(joints) and @bars.words.is_empty()
}

// A rival goes on from a fork by her own next piece, and makes the word that the search would.
proof fn goes_on(
  joints: Joints,
  unwanted: [Text],
  rival: Trick,
  fork: Fork,
  last: Piece,
  number: Size,
  rest: List<Text>,
) {
  require fork.link > 0 and passes(joints, unwanted, rival, fork)
  require last == if fork.last is some(chosen) { joints.pieces()[chosen] } else { "" }
  require joints.number_of(piece_in(rival, fork.link - 1)) == number

  spec word = word_at(fork.link, joints.pieces()[number], last)

  require every other in rest { fork.missing.has(other) and other != word.text }

  claim piece_in(rival, fork.link - 1) == joints.pieces()[number]
    and word_in(rival, fork.link) == word
  claim has_by(rival, rest, fork.link - 1)

  is_among_choices(joints, rival, fork.link)
}

// Each of her legs, in either pose, is a word along her chain, and it has no other words.
proof fn sets_out(joints: Joints, rival: Trick, words: [Text], unwanted: [Text]) {
  require has_all(rival, words) and has_none(rival, unwanted)
  claim has_by(rival, words, 2 * rival.draft.legs.size) and avoids(rival, unwanted)

  prove every link in 0..=2 * rival.draft.legs.size {
    not unwanted.has(word_in(rival, link).text)
  } by {
    word_is_a_leg(rival, link)
  }

  prove every place in 0..rival.draft.legs.size {
    word_in(rival, 2 * place + 1).text == rival.draft.legs[place].word()
  }

  prove every place in 0..=rival.draft.legs.size {
    word_in(rival, 2 * place).text == slide(rival.draft.legs)[place].word()
  }
}

// Two tricks that have the same chain are the same.
proof fn is_known(rival: Trick, known: [Trick], twins: [List<Piece>]) {
  require twins.size == known.size
    and every at in 0..known.size { twins[at] == chain_of(known[at].draft) }
  require every trick in known { trick.draft.legs.size == rival.draft.legs.size }
  require is_among(rival, twins, 2 * rival.draft.legs.size)
  claim known.has(rival)

  prove every at, trick in known {
    if (every link in 0..2 * rival.draft.legs.size {
      twins[at].get(link) == piece_in(rival, link)
    }) {
      trick == rival
    }
  } by {
    prove every place in 0..rival.draft.legs.size {
      trick.draft.legs[place] == rival.draft.legs[place]
    } by {
      prove twins[at].get(2 * place) == piece_in(rival, 2 * place)
      prove twins[at].get(2 * place + 1) == piece_in(rival, 2 * place + 1)
    }
  }
}

spec fn has_choice(choices: [Choice], number: Size?) -> Bool {
  number is some(wanted) and any choice in choices { choice.number == wanted }
}
