// Why no trick is ruled out. Each row admits the piece that any rival has at its link, so long as
// she has made its words by then, and has no unwanted one.
part of routes

import ../chains { never_turns_back }

spec fn Row.leads(self, from: Size?, to: Size, cost: Int) -> Bool {
  to < @costs.size
    and @costs[to] <= cost < unreachable
    and (@only_by[to] == several or from is some(number) and @only_by[to] == number)
}

spec fn Row.includes(self, earlier: Row) -> Bool {
  @costs.size == earlier.costs.size and every to in 0..@costs.size {
    if earlier.costs[to] != unreachable {
      @costs[to] <= earlier.costs[to]
        and (@only_by[to] == several or @only_by[to] == earlier.only_by[to])
    }
  }
}

// Whether this row has the step from `from` in the row before, if a route can take that step.
spec fn Row.has_step(self, before: Row, from: Size, to: Size) -> Bool {
  if from < before.costs.size
      and Int(before.costs[from]) + most_dullness < unreachable
      and before.only_by[from] != to {
    @leads(from, to, Int(before.costs[from]) + most_dullness)
  }
}

spec fn Unwanted.rules_out(self, joints: Joints, link: Size, from: Size, to: Size) -> Bool {
  first = joints.pieces().get(from) else return false
  second = joints.pieces().get(to) else return false
  @words.has(if side_at(link) == :top { first + second } else { second + first })
}

spec fn Row.has_cut(
  self,
  joints: Joints,
  top: Piece,
  foot: Piece,
  before: Row,
  link: Size,
) -> Bool {
  upper = joints.number_of(top) else return true
  lower = joints.number_of(foot) else return true
  if side_at(link) == :top {
    @has_step(before, upper, lower)
  } else {
    @has_step(before, lower, upper)
  }
}

spec fn Row.admits(self, joints: Joints, link: Int, rival: Trick) -> Bool {
  to = joints.number_of(piece_in(rival, link)) else return false
  @leads(joints.number_of(piece_in(rival, link - 1)), to, (link + 1) * most_dullness)
}

pub spec fn meets(rival: Trick, unwanted: [Text], goal: Goal) -> Bool {
  goal.link < 2 * rival.draft.legs.size
    and has_by(rival, goal.words, goal.link)
    and avoids(rival, unwanted)
}

pub spec fn admits_all(joints: Joints, unwanted: [Text], goal: Goal, row: Row) -> Bool {
  every rival: Trick {
    if meets(rival, unwanted, goal) { row.admits(joints, goal.link, rival) }
  }
}

pub spec fn Routes.are_sound(self, joints: Joints) -> Bool {
  every goal, row in @rows { admits_all(joints, @unwanted.words, goal, row) }
}

// A row that has a rival's step admits her, if the one before did.
proof fn steps_on(joints: Joints, before: Row, row: Row, link: Int, rival: Trick) {
  require 0 <= link < 2 * rival.draft.legs.size - 1 and before.admits(joints, link, rival)
  require joints.number_of(piece_in(rival, link)) is some(from)
    and joints.number_of(piece_in(rival, link + 1)) is some(to)
    and row.has_step(before, from, to)
  claim row.admits(joints, link + 1, rival)

  // The only step that a row leaves out is one straight back, and she takes none of those.
  if link > 0 { never_turns_back(joints, rival, link) }
}

// The same, for a row that has every cut of the word that she makes next.
proof fn steps_on_by(joints: Joints, word: Str, before: Row, row: Row, link: Size, rival: Trick) {
  require link < 2 * rival.draft.legs.size - 1 and before.admits(joints, link, rival)
  require word_in(rival, link + 1).text == word
  require every top: Piece {
    every foot: Piece {
      if 0 < top.size < word.size and top + foot == word {
        row.has_cut(joints, top, foot, before, link)
      }
    }
  }

  claim row.admits(joints, link + 1, rival)

  is_among_choices(joints, rival, link + 1)
}
