import ./testing/drafts { draft_of }

expect read("cup-cake.tea-room") == draft_of("cup/cake tea/room")
expect read("-.tea-") == draft_of("/ tea/")
expect read_trick("cup-cake.tea-room") is not none
expect read_trick("cup-cake.tea-") is none

test "text that isn't a draft is refused" {
  expect read(each("", "cup-cake", "cup.cake", "a-b-c.d-e", "A-b.c-d", "é-b.c-d")) is none
  expect read("elephant-s.a-b") is none
  expect read("-.-.-.-.-.-") is not none and read("-.-.-.-.-.-.-") is none
}

test "any draft that can be typed is read back as it was" (typed: Draft) {
  legs = typed.legs.map(leg => Leg { top: piece_from(leg.top), foot: piece_from(leg.foot) })
  expect read(write(Draft { legs })) == Draft { legs }
}
