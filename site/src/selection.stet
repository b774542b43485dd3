// The selected piece, and the two ways to edit it: by typing, and by picking a suggestion.
import ./bench
import ./draft { Spot }
import ./index
import ./legs { Piece }
import ./suggest
import ./typing { LimitsMet, piece_from }

pub const most_suggestions = 60

pub const first_spot = Spot { leg: 0, side: :top }
var chosen_spot = first_spot

// The piece that suggestions are for. It moves back if its leg is taken away.
pub live spot = Spot { ..@chosen_spot, leg: min(@chosen_spot.leg, bench.draft.legs.size - 1) }

// What the player has been doing to the selected piece. It's all forgotten together, at a visit to
// any field, or when the bench changes the elephant in some other way.
data Editing {
  // Undo takes back a whole burst of typing as one step.
  is_typing: Bool = false,
  // The limits that have cost the piece something, since it was last cut back.
  limits_met: LimitsMet = LimitsMet {},
  // A pick holds the lead as it was, or the list would be reordered under the pointer.
  held_lead: Piece? = none,
}

var editing = Editing {}
pub live limits_met = @editing.limits_met

// The spot's own piece leads the suggestions, so that Enter keeps it if it fits.
live lead = @editing.held_lead else bench.draft.piece_at(@spot)

pub live suggestions =
  suggest.suggestions(index.joints, bench.draft, @spot, @lead, most_suggestions)

pub fn end_editing() { @editing = Editing {} }

// Each visit to a field starts afresh, even if its piece was selected already.
pub fn visit(field: Spot) {
  end_editing()
  select(field)
}

fn select(new_spot: Spot) {
  if new_spot != @spot { end_editing() }
  @chosen_spot = new_spot
}

// `typed` is all that the field holds.
pub fn type_piece(at: Spot, typed: Str) {
  select(at)
  (before, piece) = (bench.draft.piece_at(at), piece_from(typed))
  met = @limits_met.after_typing(before, typed)
  if piece == before {
    @editing.limits_met = met
  } else {
    bench.change_piece(at, piece, joins_last_step: @editing.is_typing)
    @editing = Editing { is_typing: true, limits_met: met }
  }
}

// Takes a suggestion, and goes on to the next blank if there is one.
pub fn pick(piece: Piece) {
  @editing = Editing { held_lead: @lead }
  bench.change_piece(@spot, piece)
  select(bench.draft.next_blank(@spot) else @spot)
}
