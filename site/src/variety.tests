import ./haul { find }
import ./joints { Joints }
import ./testing/drafts { all_words, codes_of, trick_of, words_of }

fn best(codes: [Text], count: Size) -> List<Text> {
  codes_of(best_of(codes.map(code => trick_of(code)), count))
}

test "familiar words come first" {
  expect best(["cat-bird.red-coat", "cat-fish.sun-shade"], 1) == ["cat-fish.sun-shade"]
}

test "a dull elephant comes before one that repeats a word" {
  repeats = "bed-room.tea-time.bed-room.tea-cup"
  dull = "i-tch.cru-ise.unw-ell.s-tumbled"
  expect best([repeats, dull], 1) == [dull]
}

test "one that differs from another by just a piece waits for the rest, but isn't lost" {
  codes: List<Text> = ["cup-cake.tea-room", "cup-cake.tea-pot", "a-lly.who-a"]
  expect best(codes, 2).has("a-lly.who-a")
  expect best(codes, 6).sorted() == codes.sorted()
  expect best([], 6) == []
}

fn first_six(text: Str, leg_count: Int) -> List<Trick> {
  :found(haul) = find(Joints(), words_of(text), leg_count) else panic("none was found")
  haul.showing
}

// Most of the elephants that have these words are one piece away from hundreds of others.
test "the first six that are found are well apart, and repeat no word" {
  (text, leg_count) = each(
    ("red car", 2),
    ("bed room", 2),
    ("love you", 3),
    ("cat", 4),
    ("nimbus", 6),
    ("cat dog mouse", 6),
  )
  six = first_six(text, leg_count)
  for place, trick in six {
    draft = trick.draft
    made = all_words(draft)
    expect Set.of(made).size == made.size
    for other in six[..place] {
      expect draft.spots().count(spot => draft.piece_at(spot) != other.draft.piece_at(spot)) > 1
    }
  }
}

// Only about half of the list is familiar.
test "three in four of the words that a search chooses for its first six are familiar" {
  (text, leg_count) = each(
    ("red car", 2),
    ("sun light", 2),
    ("love you", 3),
    ("cat", 4),
    ("nimbus", 6),
    ("cat dog mouse", 6),
  )
  made = first_six(text, leg_count).flat_map(trick => all_words(trick.draft))
  chosen = made.filter(word => not words_of(text).has(word))
  expect chosen.count(word => lexicon.is_familiar(word)) * 100 >= chosen.size * 75
}
