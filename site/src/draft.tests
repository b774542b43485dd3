import ./testing/drafts { draft_of }

fn verdicts(text: Str, pose: Pose) -> List<Verdict> {
  draft = draft_of(text)
  List.filled_by(draft.legs_in(pose).size, place => draft.verdict(pose, place))
}

test "a blank piece leaves both of its legs open, even if its partner is a word" {
  expect verdicts("cup/ tea/room", :standing) == [:open, :good]
  expect verdicts("cup/ tea/room", :slid) == [:good, :open, :good]
  expect verdicts("/cake tea/", :slid) == [:open, :good, :open]
}

test "a leg lacks just its blank pieces, and an end doesn't lack the piece that it never has" {
  draft = draft_of("/cake tea/")
  expect [0, 1].map(place => draft.lacks(:top, :standing, place)) == [true, false]
  expect [0, 1].map(place => draft.lacks(:foot, :standing, place)) == [false, true]
  expect [0, 1, 2].map(place => draft.lacks(:top, :slid, place)) == [true, false, false]
  expect [0, 1, 2].map(place => draft.lacks(:foot, :slid, place)) == [false, false, true]
}

test "a leg that isn't in the list is marked in its own pose" {
  expect verdicts("cup/cake pan/ther", :standing) == [:good, :good]
  expect verdicts("cup/cake pan/ther", :slid) == [:good, :good, :unlisted]
}

test "a word that's in both poses is marked in both" {
  expect verdicts("cup/cake cup/board", :standing) == [:repeated, :good]
  expect verdicts("cup/cake cup/board", :slid) == [:good, :repeated, :good]
}

test "half of an open leg doesn't count as a repeat" {
  expect verdicts("cup/cake tea/room cup/", :slid)[0] == :good
}

test "a piece is set without touching the others" {
  changed = draft_of("cup/cake tea/room").with_piece(Spot { leg: 1, side: :foot }, "pot")
  expect changed == draft_of("cup/cake tea/pot")
}
