// The elephant that's being worked on.
import ./draft { Draft, Spot }
import ./legs { Leg, Piece }
import ./trick { Trick }

const sample = Draft {
  legs: [
    Leg { top: "copy", foot: "cat" },
    Leg { top: "tom", foot: "ato" },
    Leg { top: "pot", foot: "ter" },
    Leg { top: "bet", foot: "ray" },
  ],
}

pub var draft = sample
pub live trick = Trick.of(@draft)

var chosen_spot = Spot { leg: 0, side: :foot }

// The piece that suggestions are for. It moves back if its leg is taken away.
pub live spot = Spot { ..@chosen_spot, leg: min(@chosen_spot.leg, @draft.legs.size - 1) }

pub fn select(new_spot: Spot) { @chosen_spot = new_spot }

pub fn type_piece(at: Spot, piece: Piece) { @draft = @draft.with_piece(at, piece) }
