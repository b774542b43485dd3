// A finished elephant. Only one of these is ever slid, kept, shared or printed.
import ./draft { Draft }
import ./legs { Leg, slide }
import ./lexicon

pub spec fn keeps_the_rules(standing: [Leg]) -> Bool {
  slid = slide(standing)
  is_cut_through = every leg in standing { leg.top != "" and leg.foot != "" }
  stands_on_words = every leg in standing { lexicon.is_listed(leg.word()) }
  slides_to_words = every leg in slid { lexicon.is_listed(leg.word()) }
  words_are_new = every after in slid {
    every before in standing { after.word() != before.word() }
  }

  is_cut_through and stands_on_words and slides_to_words and words_are_new
}

pub type Trick { pub readonly draft: Draft }
  claim keeps_the_rules(@draft.legs)
  // A proof can only use the rules about her slid words if it knows this.
  claim slide(@draft.legs) returns _

pub fn Trick.of(draft: Draft) -> Trick? {
  claim (result is not none) == keeps_the_rules(draft.legs)
  claim if result is some(trick) { trick.draft == draft }

  // The marks that the player sees decide, so the page can't tick every leg and then not slide.
  for place in 0..draft.legs.size {
    if draft.verdict(:standing, place) != :good { return none }
  }

  for place in 0..=draft.legs.size {
    if draft.verdict(:slid, place) != :good { return none }
  }

  Trick { draft }
}
