// What a picture shows. Every picture is drawn from one of these, so only a finished elephant
// slides.
import ./draft { Draft }
import ./trick { Trick, keeps_the_rules }

// `shift` is how far the strip has moved, from 0 when she stands to 1 when it has gone one place.
pub type Scene { pub readonly draft: Draft, pub readonly shift: F64 }
  claim @shift == 0.0 or keeps_the_rules(@draft.legs)

pub fn Scene.standing(draft: Draft) -> Scene { Scene { draft, shift: 0.0 } }

pub fn Scene.sliding(trick: Trick, shift: F64) -> Scene { Scene { draft: trick.draft, shift } }
