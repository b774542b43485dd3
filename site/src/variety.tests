import ./haul { find }
import ./joints { Joints }
import ./testing/drafts { all_words, codes_of, trick_of }

fn best(codes: [Text], count: Size) -> List<Text> {
  codes_of(best_of(codes.map(code => trick_of(code)), count))
}

test "familiar words come first" {
  expect best(["cat-bird.red-coat", "cat-fish.sun-shade"], 1) == ["cat-fish.sun-shade"]
}

test "a dull elephant comes before one that repeats a word" {
  repeats = "bed-room.tea-time.bed-room.tea-cup"
  dull = "i-tch.cru-ise.unw-ell.s-tumbled"
  expect best([repeats, dull], 1) == [dull]
}

test "one that differs from another by just a piece waits for the rest, but isn't lost" {
  codes: List<Text> = ["cup-cake.tea-room", "cup-cake.tea-pot", "a-lly.who-a"]
  expect best(codes, 2).has("a-lly.who-a")
  expect best(codes, 6).sorted() == codes.sorted()
  expect best([], 6) == []
}

// Most of the elephants that have these words are one piece away from hundreds of others.
test "the first six that are found are well apart, and repeat no word" {
  (words, leg_count): (List<Text>, Int) = each(
    (["red", "car"], 2),
    (["bed", "room"], 2),
    (["love", "you"], 3),
    (["cat"], 4),
    (["nimbus"], 6),
    (["cat", "dog", "mouse"], 6),
  )
  :found(haul) = find(Joints(), words, leg_count) else panic("none was found")
  var chosen = List<Text>()
  for place, trick in haul.showing {
    draft = trick.draft
    made = all_words(draft)
    expect Set.of(made).size == made.size
    chosen += made.filter(word => not words.has(word))
    for other in haul.showing[..place] {
      expect draft.spots().count(spot => draft.piece_at(spot) != other.draft.piece_at(spot)) > 1
    }
  }

  // Only about half of the list is familiar. ROOMED and ROOMING, which go with ROOM, aren't.
  percent = if words.has("room") { 70 } else { 75 }
  expect chosen.count(word => lexicon.is_familiar(word)) * 100 >= chosen.size * percent
}
