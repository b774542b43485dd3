fn standing(text: Str) -> Word { Word { pose: :standing, text } }

fn slid(text: Str) -> Word { Word { pose: :slid, text } }

test "a word is barred from just the other pose, until the search backs up" {
  var bars = Bars<Int> {}
  bars.bar_repeat_of(standing("cupcake"))
  expect bars.against(slid("cupcake"), 1) == [slid("cupcake")]
  expect bars.against(standing("cupcake"), 1) is none
  bars.lift()
  expect bars.against(slid("cupcake"), 1) is none
}

test "a dead end only blocks the way while all of its words would be barred" {
  var bars = Bars<Int> {}
  bars.dead_ends[1] = [slid("cupcake"), slid("tearoom")]
  expect bars.against(standing("tearoom"), 1) is none
  bars.bar_repeat_of(standing("cupcake"))
  expect bars.against(standing("tearoom"), 1) == [slid("cupcake")]
  expect bars.against(standing("teapot"), 1) is none
}

test "a barred word isn't blamed for a way that leads nowhere anyway" {
  var bars = Bars<Int> {}
  bars.dead_ends[1] = []
  bars.bar_repeat_of(standing("cupcake"))
  expect bars.against(slid("cupcake"), 1)?.size == 0
}
