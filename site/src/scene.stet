// What a picture shows. Every picture is drawn from one of these, so only a finished elephant
// slides.
import ./draft { Draft }
import ./trick { Trick, keeps_the_rules }

// How far the strip has moved, from 0 when she stands to 1 when it has gone one place. Any further
// either way, her feet would meet tops that they make no words with.
pub type Shift = F64 where 0.0 <= it <= 1.0

pub type Scene { pub readonly draft: Draft, pub readonly shift: Shift }
  claim @shift == 0.0 or keeps_the_rules(@draft.legs)

pub fn Scene.standing(draft: Draft) -> Scene { Scene { draft, shift: 0.0 } }

pub fn Scene.sliding(trick: Trick, shift: Shift) -> Scene { Scene { draft: trick.draft, shift } }
