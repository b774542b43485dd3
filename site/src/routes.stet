// Which pieces can be reached from the tail, by way of some wanted words.
//
// A route keeps every rule of a trick but one: it may make a word in both poses, so long as it
// doesn't turn straight back. So every trick is a route, and nearly every route is a trick.
import ./joints { Joints, cut_dullness, side_at }

pub const unreachable: u8 = 255

// No piece has this number.
const several: i32 = -1

// The routes that lead to one link of the chain, and have made all of these words by then.
pub data Goal { link: Size, words: List<Text> }

// Each list has an entry for each piece that might be at the link.
pub type Row {
  // The least dullness of a route to it.
  pub readonly costs: List<u8>,
  // The piece that every route to it comes by, unless there are several.
  only_by: List<i32>,
}
  claim @costs.size == @only_by.size

fn Row.new(joints: Joints) -> Row {
  count = joints.pieces().size
  Row { costs: List.filled(count, unreachable), only_by: List.filled(count, several) }
}

// Goes on from the piece `from` in the row before, unless that could only be turning back.
inline fn Row.reach(edit self, before: Row, from: Size, to: Size, dullness: Int) {
  cost = Int(before.costs[from]) + dullness
  if cost >= unreachable or before.only_by[from] == to { return }
  is_only_way = @costs[to] == unreachable or @only_by[to] == from
  @only_by[to] = if is_only_way { i32(from) } else { several }
  @costs[to] = min(@costs[to], u8(cost))
}

pub fn without(words: [Text], made: Str) -> List<Text> { words.filter(word => word != made) }

// A row doesn't depend on how many legs come after it, so searches of every size share these.
pub type Routes { rows: Map<Goal, Row> = Map() }

pub fn Routes.new() -> Routes { Routes {} }

pub fn Routes.row(self, goal: Goal) -> read Row { @rows.get(goal) else panic("it wasn't mapped") }

// Works out the goal's row, and all those that it rests on.
pub fn Routes.map_out(edit self, joints: Joints, goal: Goal) {
  if @rows.has(goal) { return }
  if goal.link == 0 {
    @rows[goal] = at_the_tail(joints, goal.words)
    return
  }

  link = goal.link - 1
  same = Goal { link, words: copy goal.words }
  @map_out(joints, same)
  var row = by_any_word(joints, @row(same), link)
  for word in goal.words {
    rest = Goal { link, words: without(goal.words, word) }
    @map_out(joints, rest)
    row.reach_by(joints, word, @row(rest), link)
  }

  @rows[goal] = row
}

fn at_the_tail(joints: Joints, words: [Text]) -> Row {
  var row = Row(joints)
  for end in joints.ends {
    if words.all(word => word == joints.pieces()[end.partner]) {
      row.costs[end.partner] = u8(end.dullness)
    }
  }

  row
}

// `before` is a row at `link`, and the result is one link further on.
fn by_any_word(joints: Joints, before: Row, link: Int) -> Row {
  side = side_at(link)
  var row = Row(joints)
  for from, cost in before.costs {
    if cost == unreachable { continue }
    for joint in joints.partners(from, side) {
      row.reach(before, from, joint.partner, joint.dullness)
    }
  }

  row
}

fn Row.reach_by(edit self, joints: Joints, word: Str, before: Row, link: Int) {
  for cut in 1..word.size {
    top = joints.number_of(word[..cut]) else continue
    foot = joints.number_of(word[cut..]) else continue
    (from, to) = if side_at(link) == :top { (top, foot) } else { (foot, top) }
    @reach(before, from, to, cut_dullness(word, cut))
  }
}
