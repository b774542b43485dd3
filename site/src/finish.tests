import ./testing/drafts { draft_of }
import ./testing/samples { Cuts, one_of }

fn finished(draft: Draft, seed: Int = 1) -> Trick {
  finish(Joints(), draft, seed) else panic("no trick was found")
}

fn replacements_in(text: Str) -> Int {
  draft = draft_of(text)
  replaced_count(draft, finished(draft))
}

test "a blank elephant of any size is finished, and differently for each seed" {
  (joints, leg_count) = (Joints(), each(2..=6))
  var seen = Set<List<Piece>>()
  for seed in 0..10 {
    trick = finish(joints, Draft.blank(leg_count), seed) else panic("no trick was found")
    expect trick.draft.legs.size == leg_count
    seen.add(chain_of(trick.draft))
  }

  expect seen.size == 10
}

test "a finished elephant is left alone, however dull it is" {
  plain = draft_of("a/n i/t se/a")
  expect finished(plain).draft == plain
}

test "blanks are filled round the pieces that were chosen" {
  legs = finished(draft_of("cot/ / / /room")).draft.legs
  expect legs[0].top == "cot" and legs[3].foot == "room"
}

test "only the pieces that can't stay are replaced" {
  expect replacements_in("copy/cat tom/xq pot/ter bet/ray") == 1
  expect replacements_in("xq/xq xq/xq") == 4
}

test "a repeated word is mended with one replacement" {
  expect replacements_in("cup/cake cup/board") == 1
  expect replacements_in("hat/e h/at") == 1
}

test "any jumble of pieces can be finished" {
  scraps: List<Piece> = ["", "", "xq", "car", "pet", "s", "ing", "re", "a", "be", "at"]
  joints = Joints()
  var rng = random.new(7)
  for seed in 0..150 {
    var legs = List<Leg>()
    for _ in 0..rng.between(2, 6) {
      legs.push(Leg { top: scraps[rng.below(scraps.size)], foot: scraps[rng.below(scraps.size)] })
    }

    expect finish(joints, Draft { legs }, seed)?.draft.legs.size == legs.size
  }
}

// A search that gave up early replaced more than this in each of the first four.
test replacements_in {
  "lamp/rfeed expand/s mes/sage"                    => 2
  "ponde/ ponde/ring pea/ring"                      => 3
  "provok/ed provok/s provok/s /tip"                => 3
  "unfold/d unfold/d toolk/ premi/its sl/ toolk/it" => 4
  "/ expand/s mes/sage"                             => 0
}

test "a repeat beyond a long run of blanks doesn't keep the search going for ever" {
  expect replacements_in(each("/ / / / cup/cake cup/board", "cup/cake / / / /cake cup/")) == 1
}

// The search would find this out too, but only by trying every way to fill the blanks before it.
test "the costs foresee that a piece with one partner can only be at an end" {
  (joints, wanted) = (Joints(), chain_of(Draft.blank(3)))
  costs = costs_ahead(joints, wanted)
  only_on_e = joints.number_of("juvenil") else panic("JUVENILE is listed")
  on_many = joints.number_of("car") else panic("CARPET is listed")
  expect costs[2][only_on_e] >= impossible and costs[2][on_many] < replacement_cost
  expect replacements_in("/ / / juvenil/ / /") == 1
  expect replacements_in("mammoth/ / / /tumbled") == 0
}

test "no more pieces are replaced than were spoiled, and none if some were only rubbed out" {
  set_time_limit(120s)
  (joints, cuts, spoils) = (Joints(), Cuts(), each(false, true))
  var rng = random.new(1)
  for seed in 0..150 {
    whole = cuts.random_trick(2 + seed % 5, edit rng)
    var draft = copy whole, spoiled = 0
    for spot in whole.spots() {
      if rng.below(5) < 2 {
        draft = draft.with_piece(spot, "")
      } else if spoils and rng.below(2) == 0 {
        // One of her own pieces is the likeliest to repeat a word.
        piece = one_of(whole.legs, edit rng).piece(spot.side)
        if piece != whole.piece_at(spot) { spoiled += 1 }
        draft = draft.with_piece(spot, piece)
      }
    }

    mended = (finish(joints, draft, seed) else panic("no trick was found")).draft
    chosen = draft.spots().filter(spot => draft.piece_at(spot) != "")
    expect chosen.count(spot => mended.piece_at(spot) != draft.piece_at(spot)) <= spoiled
  }
}
