// Which pieces can be reached from the tail, by way of some wanted words and no unwanted one.
//
// A route keeps every rule of a trick but one: it may make a word in both poses, so long as it
// doesn't turn straight back. So every trick is a route, and nearly every route is a trick.
import ./chains {
  avoids, has_by, has_the_rest_by, is_among_choices, piece_in, side_at, word_at, word_in,
}
import ./joints { Joints, cut_dullness, most_dullness }
import ./legs { Piece }
import ./trick { Trick }

part proofs/routes

pub const unreachable: u8 = 255

// No piece has this number.
const several: i32 = -1

// The routes that lead to one link of the chain, and have made all of these words by then.
pub data Goal { link: Size, words: List<Text> }

// Each list has an entry for each piece that might be at the link.
pub type Row {
  // The least dullness of a route to it.
  pub readonly costs: List<u8>,
  // The piece that every route to it comes by, unless there are several.
  only_by: List<i32>,
}
  claim @costs.size == @only_by.size

fn Row.new(joints: Joints) -> Row {
  count = joints.pieces().size
  Row { costs: List.filled(count, unreachable), only_by: List.filled(count, several) }
}

// Goes on from the piece `from` in the row before, unless that could only be turning back.
inline fn Row.reach(edit self, before: Row, from: Size, to: Size, dullness: Int) {
  claim @includes(old self)
  claim if dullness <= most_dullness { @has_step(before, from, to) }

  cost = Int(before.costs[from]) + dullness
  if cost >= unreachable or before.only_by[from] == to { return }
  is_only_way = @costs[to] == unreachable or @only_by[to] == from
  @only_by[to] = if is_only_way { i32(from) } else { several }
  @costs[to] = min(@costs[to], u8(cost))
}

pub fn without(words: [Text], made: Str) -> List<Text> { words.filter(word => word != made) }

// The words that no route may make.
pub type Unwanted {
  pub readonly words: List<Text>,
  // Whether each piece is part of one of them. This saves spelling out the word at every joint.
  is_part: List<Bool>,
}

fn Unwanted.new(joints: Joints, words: [Text]) -> Unwanted {
  var is_part = List.filled(joints.pieces().size, false)
  for word in words {
    for cut in 1..word.size {
      for piece in [word[..cut], word[cut..]] {
        if joints.number_of(piece) is some(number) { is_part[number] = true }
      }
    }
  }

  Unwanted { words, is_part }
}

// Whether the piece `from` at `link` makes one of the words with the piece `to` after it.
inline fn Unwanted.is_made_by(self, joints: Joints, link: Size, from: Size, to: Size) -> Bool {
  claim if result { @rules_out(joints, link, from, to) }

  @is_part[from]
    and @is_part[to]
    and @words.has(word_at(link + 1, joints.pieces()[from], joints.pieces()[to]).text)
}

// A row doesn't depend on how many legs come after it, so searches of every size share these.
pub type Routes { pub readonly unwanted: Unwanted, rows: Map<Goal, Row> = Map() }

pub fn Routes.new(joints: Joints, unwanted: [Text]) -> Routes {
  Routes { unwanted: Unwanted(joints, unwanted) }
}

pub fn Routes.row(self, goal: Goal) -> read Row { @rows.get(goal) else panic("it wasn't mapped") }

// Works out the goal's row, and all those that it rests on.
pub fn Routes.map_out(edit self, joints: Joints, goal: Goal) {
  proved require @are_sound(joints)
  claim @are_sound(joints) and @unwanted == old @unwanted

  if @rows.has(goal) { return }
  if goal.link == 0 {
    @rows[goal] = at_the_tail(joints, goal.words, @unwanted.words)
    return
  }

  link = goal.link - 1
  same = Goal { link, words: copy goal.words }
  @map_out(joints, same)
  var row = by_any_word(joints, @unwanted, @row(same), link)
  prove every rival: Trick {
    if meets(rival, @unwanted.words, goal) and not goal.words.has(word_in(rival, goal.link).text) {
      row.admits(joints, goal.link, rival)
    }
  } by {
    has_the_rest_by(rival, goal.words, goal.words, goal.link)
    prove meets(rival, @unwanted.words, same)
  }

  for done, word in goal.words {
    invariant @are_sound(joints) and @unwanted == old @unwanted
    invariant every rival: Trick {
      if meets(rival, @unwanted.words, goal)
          and not goal.words[done..].has(word_in(rival, goal.link).text) {
        row.admits(joints, goal.link, rival)
      }
    }

    rest = Goal { link, words: without(goal.words, word) }
    @map_out(joints, rest)
    row.reach_by(joints, word, @row(rest), link)
    prove every rival: Trick {
      if meets(rival, @unwanted.words, goal) and word_in(rival, goal.link).text == word {
        row.admits(joints, goal.link, rival)
      }
    } by {
      has_the_rest_by(rival, goal.words, rest.words, goal.link)
      prove meets(rival, @unwanted.words, rest)
    }
  }

  @rows[goal] = row
}

fn at_the_tail(joints: Joints, words: [Text], unwanted: [Text]) -> Row {
  claim every rival: Trick {
    if has_by(rival, words, 0) and avoids(rival, unwanted) { result.admits(joints, 0, rival) }
  }

  var row = Row(joints)
  for done, end in joints.ends {
    invariant every earlier in joints.ends[..done] {
      if words.all(word => word == joints.pieces()[earlier.partner])
          and not unwanted.has(joints.pieces()[earlier.partner]) {
        earlier.partner < row.costs.size and row.costs[earlier.partner] <= most_dullness
      }
    }

    piece = joints.pieces()[end.partner]
    if words.all(word => word == piece) and not unwanted.has(piece) {
      row.costs[end.partner] = u8(end.dullness)
    }
  }

  prove every rival: Trick {
    if has_by(rival, words, 0) and avoids(rival, unwanted) { row.admits(joints, 0, rival) }
  } by {
    is_among_choices(joints, rival, 0)
    prove word_in(rival, 0).text == piece_in(rival, 0)
  }

  row
}

// `before` is a row at `link`, and the result is one link further on.
fn by_any_word(joints: Joints, unwanted: Unwanted, before: Row, link: Size) -> Row {
  claim every rival: Trick {
    if link + 1 < 2 * rival.draft.legs.size
        and before.admits(joints, link, rival)
        and avoids(rival, unwanted.words) {
      result.admits(joints, link + 1, rival)
    }
  }

  side = side_at(link)
  var row = Row(joints)
  for from, cost in before.costs {
    invariant every earlier in 0..from {
      if before.costs[earlier] != unreachable {
        every joint in joints.partners(earlier, side) {
          row.has_step(before, earlier, joint.partner)
            or unwanted.rules_out(joints, link, earlier, joint.partner)
        }
      }
    }

    if cost == unreachable { continue }
    spec so_far = row
    for done, joint in joints.partners(from, side) {
      invariant row.includes(so_far)
      invariant every earlier in joints.partners(from, side)[..done] {
        row.has_step(before, from, earlier.partner)
          or unwanted.rules_out(joints, link, from, earlier.partner)
      }

      if unwanted.is_made_by(joints, link, from, joint.partner) { continue }
      row.reach(before, from, joint.partner, joint.dullness)
    }
  }

  prove every rival: Trick {
    if link + 1 < 2 * rival.draft.legs.size
        and before.admits(joints, link, rival)
        and avoids(rival, unwanted.words) {
      row.admits(joints, link + 1, rival)
    }
  } by {
    is_among_choices(joints, rival, link + 1)
    prove not unwanted.words.has(word_in(rival, link + 1).text)
    steps_on(joints, before, row, link, rival)
  }

  row
}

fn Row.reach_by(edit self, joints: Joints, word: Str, before: Row, link: Size) {
  claim @includes(old self)
  claim every rival: Trick {
    if link + 1 < 2 * rival.draft.legs.size
        and before.admits(joints, link, rival)
        and word_in(rival, link + 1).text == word {
      @admits(joints, link + 1, rival)
    }
  }

  for cut in 1..word.size {
    invariant every top: Piece {
      every foot: Piece {
        if 0 < top.size < cut and top + foot == word { @has_cut(joints, top, foot, before, link) }
      }
    }

    upper = joints.number_of(word[..cut]) else continue
    lower = joints.number_of(word[cut..]) else continue
    (from, to) = if side_at(link) == :top { (upper, lower) } else { (lower, upper) }
    @reach(before, from, to, cut_dullness(word, cut))
  }

  prove every rival: Trick {
    if link + 1 < 2 * rival.draft.legs.size
        and before.admits(joints, link, rival)
        and word_in(rival, link + 1).text == word {
      @admits(joints, link + 1, rival)
    }
  } by {
    steps_on_by(joints, word, before, self, link, rival)
  }
}
