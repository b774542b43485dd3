import ./testing/drafts { draft_of }

fn is_trick(text: Str) -> Bool { Trick.of(draft_of(text)) is not none }

expect is_trick("cup/cake tea/room")
expect is_trick("copy/cat tom/ato pot/ter bet/ray")

test "each end has to be a word by itself" {
  expect not is_trick("cot/ton but/ter")
  expect not is_trick("sh/ape gr/and")
}

test "the legs in the middle have to be words in both poses" {
  expect not is_trick("cup/cake bed/room")
  expect not is_trick("cup/cake tea/leg")
}

test "the cut has to go through every leg" {
  expect not is_trick("cup/ tea/room")
  expect not is_trick("cup/cake /room")
}

test "the slid words have to be new, even where the old one is on another leg" {
  expect not is_trick("cup/cake cup/cake")
  expect not is_trick("car/pet car/ton")
  expect not is_trick("hat/e h/at")
}
