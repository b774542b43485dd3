import ./testing/census { census, weeded }
import ./testing/drafts { all_words, codes_of, trick_of, words_of }
import ./testing/samples { Cuts, one_of }

// The codes of up to `limit` of the tricks, in order.
fn hunted(
  joints: Joints,
  words: [Text],
  leg_count: Int,
  limit: Int = 100,
  unwanted: [Text] = [],
) -> List<Text> {
  var hunt = Hunt(joints, unwanted), found = List<Trick>()
  while found.size < limit {
    found.push(hunt.another(joints, words, leg_count, found) else break)
  }

  codes_of(found).sorted()
}

fn hunted_for(text: Str, leg_count: Int) -> List<Text> {
  hunted(Joints(), words_of(text), leg_count)
}

test hunted_for {
  "question answer", 2 => ["answer-ed.quest-ion", "answer-s.quest-ion"]
  "love you", 2        => ["love-d.ba-you", "love-r.ba-you", "love-rs.ba-you"]
  "happy birthday", 2  => []
  "cat dog mouse", 3   => []
  "elephant", 6        => []
}

test "it finds just the elephants that a plain census does" {
  set_time_limit(120s)
  (joints, cuts) = (Joints(), Cuts())
  var rng = random.new(3), whole_lists = 0
  for round in 0..60 {
    leg_count = 2 + round % 2
    draft = cuts.random_trick(leg_count, edit rng)
    var words = rng.sample(all_words(draft), leg_count)

    // A word from another elephant may well leave none.
    if round % 5 == 0 { words[0] = one_of(cuts.all, edit rng).word() }
    (expected, found) =
      (census(cuts, words, leg_count), hunted(joints, words, leg_count, limit: 40))
    expect (words, found.size) == (words, min(expected.size, 40))
    expect Set.of(found).size == found.size and found.all(code => expected.has(code))
    if 0 < found.size < 40 { whole_lists += 1 }
  }

  expect whole_lists >= 20
}

fn love_you_but_not(word: Str) -> List<Text> {
  hunted(Joints(), ["love", "you"], 2, unwanted: [word])
}

test love_you_but_not {
  "lover" => ["love-d.ba-you", "love-rs.ba-you"]
  "bar"   => ["love-d.ba-you", "love-rs.ba-you"]
  "bay"   => ["love-d.ba-you", "love-r.ba-you", "love-rs.ba-you"]
  "bayou" => []
  "love"  => []
  "you"   => []
}

test "it leaves out just the elephants that are weeded from a plain census" {
  set_time_limit(120s)
  (joints, cuts) = (Joints(), Cuts())
  var rng = random.new(5), thinned_lists = 0
  for round in 0..40 {
    leg_count = 2 + round % 2
    draft = cuts.random_trick(leg_count, edit rng)
    words = rng.sample(all_words(draft), leg_count)
    all = census(cuts, words, leg_count)

    // Each is taken from one of the elephants, so that it rules some out.
    unwanted = List.filled_by(1 + round % 6, _ => {
      one_of(
        all_words(trick_of(one_of(all, edit rng)).draft).filter(word => not words.has(word)),
        edit rng,
      )
    })

    expected = weeded(all, unwanted)
    found = hunted(joints, words, leg_count, limit: 40, unwanted: unwanted)
    expect (words, unwanted, found.size) == (words, unwanted, min(expected.size, 40))
    expect Set.of(found).size == found.size and found.all(code => expected.has(code))
    if 0 < found.size < 40 { thinned_lists += 1 }
  }

  expect thinned_lists >= 10
}

// BIRTHDAY is easiest to have at the tail, which is the last place that the search comes to.
test "no route leads it toward an unwanted word" {
  joints = Joints()
  var hunt = Hunt(joints, each(["birth", "day"], ["today", "payday"]))
  expect hunt.another(joints, ["birthday"], 6, []) is not none
  expect hunt.bars.dead_ends.size < 10
}

test "any three of an elephant's words find one as large as she is" {
  set_time_limit(120s)
  (joints, cuts, leg_count) = (Joints(), Cuts(), each(4..=6))
  var rng = random.new(leg_count)
  for _ in 0..8 {
    draft = cuts.random_trick(leg_count, edit rng)
    words = rng.sample(all_words(draft), 3)
    found = Hunt(joints).another(joints, words, leg_count, []) else panic("none has {words}")
    shown = all_words(found.draft)
    expect found.draft.legs.size == leg_count and words.all(word => shown.has(word))
  }
}

test "a large elephant is never lost by leaving out words that she doesn't have" {
  set_time_limit(120s)
  (joints, cuts, leg_count) = (Joints(), Cuts(), each(4..=6))
  var rng = random.new(leg_count), unwanted = List<Text>()
  draft = cuts.random_trick(leg_count, edit rng)
  hers = all_words(draft)
  words = rng.sample(hers, 3)
  for _ in 0..=6 {
    [code] = hunted(joints, words, leg_count, limit: 1, unwanted: unwanted) else panic("she's lost")
    shown = all_words(trick_of(code).draft)
    expect words.all(word => shown.has(word)) and not unwanted.any(word => shown.has(word))
    unwanted.push(one_of(shown.filter(word => not hers.has(word)), edit rng))
  }
}

// This was the slowest that was found. The best routes that are left make RETRO in both poses.
test "it gets past a clash that the unwanted words drive it into" {
  set_time_limit(120s)
  unwanted: List<Text> = ["bisects", "bistros", "intro", "maestro", "metro", "profit"]
  found = hunted(Joints(), ["bistro", "retrofit", "retro"], 6, limit: 6, unwanted: unwanted)
  expect found.size == 6 and weeded(found, unwanted) == found
}

// These words share a rare piece, so routes to them tend to put one word in both poses.
test "it backs out of a route that repeats a word, and loses no elephant by that" {
  set_time_limit(120s)
  (text, leg_count) = each(
    ("stalwart thwarted", 2),
    ("plexus nexuses", 3),
    ("mosaics archaic", 3),
    ("beeswax wax", 2),
    ("thespian utopias", 4),
    ("bamboo boo bugaboo", 3),
    ("godchild godlike suchlike", 3),
    ("bamboo nadir umbrella", 5),
  )
  words = words_of(text)
  expect hunted(Joints(), words, leg_count, limit: 2000) == census(Cuts(), words, leg_count)
}

// BEES-WAX can only be at the tail, where it slides to EARWAX, so EAR-WAX can't be at the head.
test "it doesn't try all that could go between a head and a tail that clash" {
  (joints, text) = (Joints(), each("beeswax wax", "beeswax earwax wax", "tornado ado"))
  words = words_of(text)
  var hunt = Hunt(joints), found = List<Trick>()
  for _ in 0..30 {
    found.push(hunt.another(joints, words, 6, found) else panic("there are more"))
  }

  expect 0 < hunt.bars.dead_ends.size < 5000
}

// Hundreds of these differ only at the head, so the search has to start over to get through them.
test "with all but one of 1,693 elephants known, it finds that one, and then no other" {
  (joints, words): (Joints, List<Text>) = (Joints(), ["red", "car"])
  known = census(Cuts(), words, 2).map(code => trick_of(code))
  var hunt = Hunt(joints)
  expect hunt.another(joints, words, 2, known[1..]) == known[0]
  expect hunt.another(joints, words, 2, known) is none
  expect known.size == 1693
}
