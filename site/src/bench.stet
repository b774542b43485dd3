// The elephant that's being worked on.
import ./draft { Draft, Spot }
import ./joints { Joints }
import ./legs { Leg, Piece }
import ./suggest
import ./trick { Trick }

pub const most_suggestions = 60

const sample = Draft {
  legs: [
    Leg { top: "copy", foot: "cat" },
    Leg { top: "tom", foot: "ato" },
    Leg { top: "pot", foot: "ter" },
    Leg { top: "bet", foot: "ray" },
  ],
}

live index = Joints()

pub var draft = sample
pub live trick = Trick.of(@draft)

var chosen_spot = Spot { leg: 0, side: :top }

// The piece that suggestions are for. It moves back if its leg is taken away.
pub live spot = Spot { ..@chosen_spot, leg: min(@chosen_spot.leg, @draft.legs.size - 1) }

// What has been typed at that spot since it was selected. Suggestions that begin so come first.
var typed = ""

pub live suggestions = suggest.suggestions(@index, @draft, @spot, @typed, most_suggestions)

pub fn select(new_spot: Spot) {
  if new_spot != @spot { @typed = "" }
  @chosen_spot = new_spot
}

pub fn type_piece(at: Spot, piece: Piece) {
  @draft = @draft.with_piece(at, piece)
  (@chosen_spot, @typed) = (at, piece)
}

// Takes a suggestion, and goes on to the next blank if there is one.
pub fn pick(piece: Piece) {
  @draft = @draft.with_piece(@spot, piece)
  select(@draft.next_blank(@spot) else @spot)
}
