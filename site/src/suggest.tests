import random
import ./legs { Side }
import ./testing/drafts { draft_of }
import ./testing/samples { Cuts, one_of }
import ./trick { Trick }

fn offered(joints: Joints, text: Str, spot: Spot, lead: Str = "") -> List<Piece> {
  suggestions(joints, draft_of(text), spot, lead, 10_000)
}

// This tries every way to cut every word, and knows nothing of the search.
fn every_fit(draft: Draft, spot: Spot) -> List<Piece> {
  var found = Set<Piece>()
  for word in lexicon.words {
    for cut in 1..word.size {
      for piece in [word[..cut], word[cut..]] {
        if makes_new_words(draft, spot, piece) { found.add(piece) }
      }
    }
  }

  var pieces = List<Piece>()
  for piece in found { pieces.push(piece) }
  pieces.sorted()
}

fn makes_new_words(draft: Draft, spot: Spot, piece: Piece) -> Bool {
  own = draft.legs[spot.leg]
  word = if spot.side == :top { piece + own.foot } else { own.top + piece }
  if not lexicon.is_listed(word) { return false }
  tried = draft.with_piece(spot, piece)
  slid = tried.words_in(:slid)
  slid_word = slid[if spot.side == :top { spot.leg } else { spot.leg + 1 }]
  lexicon.is_listed(slid_word)
    and not slid.has(word)
    and not tried.words_in(:standing).has(slid_word)
}

test "between chosen partners, every piece that fits is offered and no other" {
  text = each("cup/cake tea/room", "hat/e s/at b/old")
  side = each(Side.top, Side.foot)
  (joints, draft) = (Joints(), draft_of(text))
  for leg in 0..draft.legs.size {
    spot = Spot { leg, side }
    expect offered(joints, text, spot).sorted() == every_fit(draft, spot)
  }
}

test "that holds on any number of legs, even where the rest of the draft is wrong" {
  set_time_limit(120s)
  (joints, cuts, leg_count) = (Joints(), Cuts(), each(2..=6))
  var rng = random.new(leg_count)
  for _ in 0..4 {
    whole = cuts.random_trick(leg_count, edit rng)
    wrong = one_of(whole.spots(), edit rng)
    draft = whole.with_piece(wrong, one_of(whole.legs, edit rng).piece(wrong.side))
    for spot in draft.spots() {
      expect suggestions(joints, draft, spot, "", 100_000).sorted() == every_fit(draft, spot)
    }
  }
}

test "looking ahead through blanks never hides a piece that leads to a trick" {
  set_time_limit(120s)
  (joints, cuts, leg_count) = (Joints(), Cuts(), each(2..=6))
  var rng = random.new(leg_count)
  for _ in 0..10 {
    whole = cuts.random_trick(leg_count, edit rng)
    var draft = copy whole
    for spot in whole.spots() {
      if rng.below(2) == 0 { draft = draft.with_piece(spot, "") }
    }

    for spot in whole.spots() {
      piece = whole.piece_at(spot)
      expect suggestions(joints, draft, spot, piece, 1) == [piece]
    }
  }
}

test "a piece that would only suit one partner isn't offered" {
  pieces = offered(Joints(), "cot/ but/cher", Spot { leg: 0, side: :foot })
  expect pieces.has("ton") and not pieces.has("tage") and not pieces.has("ter")
}

test "a piece isn't offered if the blanks beside it could never be filled" {
  // CAR joins TON to PET, but no top goes on both TAGE and PET.
  (joints, spot) = (Joints(), Spot { leg: 0, side: :foot })
  expect offered(joints, "cot/ /", spot).has("tage")
  expect offered(joints, "cot/ /pet", spot).has("ton")
  expect not offered(joints, "cot/ /pet", spot).has("tage")
  expect offered(joints, "cot/ /xq", spot).is_empty()
}

test "a piece isn't offered if its only way on repeats a word" {
  // AFR only goes on AID, so it would make AFRAID in both poses.
  pieces = offered(Joints(), "car/afe uns/aid / /", Spot { leg: 2, side: :top })
  expect pieces.has("rep") and not pieces.has("afr")
}

test "a piece between two blanks isn't offered if both would have to make the same word" {
  // ABIL only goes on ITY, so it would make ABILITY in both poses.
  pieces = offered(Joints(), "/ / / /", Spot { leg: 1, side: :top })
  expect pieces.has("abo") and not pieces.has("abil")
}

test "a piece isn't offered if every one of its many partners would repeat a word" {
  // Whatever went under the first BE would make the same word under the second.
  pieces = offered(Joints(), "be/ /gins", Spot { leg: 1, side: :top })
  expect pieces.has("mar") and not pieces.has("be")
}

test "no piece is even tried if the blanks end at one that could only repeat a word" {
  // UNAMI only goes under TS, and TSUNAMI is a slid word already.
  (joints, spot) = (Joints(), Spot { leg: 0, side: :foot })
  for (text, is_hopeless) in [("/ / /unami ts/", true), ("/ / /unami /", false)] {
    draft = draft_of(text)
    (behind, ahead) = (Lookahead(joints, draft, spot, -1), Lookahead(joints, draft, spot, 1))
    expect ranked(joints, behind, ahead, "").is_empty() == is_hopeless
  }
}

// Whether a piece's blank partners can be filled from the words, so that it satisfies both at once.
fn can_meet_partners(cuts: Cuts, draft: Draft, spot: Spot) -> Bool {
  if not draft.is_sound_at(spot) { return false }
  blank = draft.spots()
      .first_where(other => (other.link() - spot.link()).abs() == 1 and draft.piece_at(other) == "")
    else return true
  partners = if spot.side == :top { cuts.feet_under } else { cuts.tops_over }
  partners[draft.piece_at(spot)].any(partner => {
    tried = draft.with_piece(blank, partner)
    tried.is_sound_at(blank) and can_meet_partners(cuts, tried, spot)
  })
}

test "wherever the blanks are, every suggestion has two partners that it can meet at once" {
  set_time_limit(120s)
  (joints, cuts, leg_count) = (Joints(), Cuts(), each(2..=6))
  var rng = random.new(leg_count)
  for _ in 0..20 {
    var draft = cuts.random_trick(leg_count, edit rng)
    for spot in copy draft.spots() {
      if rng.below(3) > 0 { draft = draft.with_piece(spot, "") }
    }

    for spot in draft.spots() {
      // One of her own pieces is the likeliest to repeat a word, so one leads the list.
      lead = one_of(draft.legs, edit rng).piece(spot.side)
      pieces = suggestions(joints, draft, spot, lead, 60)
      stranded =
        pieces.filter(piece => not can_meet_partners(cuts, draft.with_piece(spot, piece), spot))
      expect stranded == []
    }
  }
}

test "the first suggestion for each blank in turn always leads to a trick" {
  joints = Joints()
  for start in suggestions(joints, Draft.blank(4), Spot { leg: 0, side: :top }, "", 40) {
    var draft = draft_of("{start}/ / / /")
    for spot in draft.spots()[1..] {
      piece = suggestions(joints, draft, spot, "", 1).first() else panic("stuck after {start}")
      draft = draft.with_piece(spot, piece)
    }

    expect Trick.of(draft) is not none
  }
}

test "what has been typed comes first, and then whole words before plurals" {
  (joints, spot) = (Joints(), Spot { leg: 1, side: :foot })
  pieces = offered(joints, "cup/cake tea/", spot)
  expect (pieces.find("pot") else 0) < (pieces.find("pots") else 0)
  expect offered(joints, "cup/cake tea/sp", spot, lead: "sp")[0] == "spoon"
}

test "no more are offered than were asked for" {
  expect suggestions(Joints(), Draft.blank(4), Spot { leg: 1, side: :top }, "", 7).size == 7
}

test "a suggestion knows its word in each pose, unless its partner is blank" {
  (draft, spot) = (draft_of("cup/ /room"), Spot { leg: 0, side: :foot })
  expect word_made(draft, spot, "cake", :standing) == "cupcake"
  expect word_made(draft, spot, "cake", :slid) is none
}
