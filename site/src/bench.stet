// The elephant that's being worked on, which is saved in the browser at each change.
import storage
import extra/undo
import ./draft { Draft, Spot }
import ./finish { finish, pieces_lost, replaced_count }
import ./joints { Joints }
import ./legs { Piece }
import ./notation
import ./suggest
import ./trick { Trick }
import ./typing { LimitsMet, piece_from }

pub const most_suggestions = 60

pub const sample = "copy-cat.tom-ato.pot-ter.bet-ray"

pub live index = Joints()

live saved = storage.slot<Text>("draft", sample, on.outside_change: forget_history())
live own_draft = notation.read(@saved.value) else Draft.blank(4)

// An elephant from a link, a herd or a search stands in front of the player's own draft, in this
// tab alone. She only takes its place once the player changes her.
var guest: Trick? = none

pub live draft = @guest?.draft else @own_draft
pub live trick = Trick.of(@draft)

// Whether changing the elephant on the stage would cost the player some work of their own.
pub live hides_own_draft =
  @own_draft != @draft and @own_draft.letter_count() > 0 and notation.write(@own_draft) != sample

const first_spot = Spot { leg: 0, side: :top }
var chosen_spot = first_spot

// The piece that suggestions are for. It moves back if its leg is taken away.
pub live spot = Spot { ..@chosen_spot, leg: min(@chosen_spot.leg, @draft.legs.size - 1) }

// Undo takes back a whole burst of typing in one field as one step.
var is_typing = false

// The limits that have cost the selected piece something, since it was last cut back.
pub var limits_met = LimitsMet {}

// The spot's own piece leads the suggestions, so that Enter keeps it if it fits. A pick holds the
// lead as it was, or the list would be reordered under the pointer.
var held_lead: Piece? = none
live lead = @held_lead else @draft.piece_at(@spot)

pub live suggestions = suggest.suggestions(@index, @draft, @spot, @lead, most_suggestions)

data Step { own_draft: Draft, guest: Trick? }

live step = Step { own_draft: @own_draft, guest: @guest }
var history = undo.History<Step>.new()
pub live can_undo = @history.can_undo()
pub live can_redo = @history.can_redo()

// Each visit to a field starts afresh, even if its piece was selected already.
pub fn visit(field: Spot) {
  end_editing()
  select(field)
}

fn select(new_spot: Spot) {
  if new_spot != @spot { end_editing() }
  @chosen_spot = new_spot
}

fn end_editing() {
  (@is_typing, @held_lead, @limits_met) = (false, none, LimitsMet {})
}

pub fn look_at(other: Trick) {
  // Only a guest stays on the stage when another tab changes the draft.
  claim @guest is some(shown) and shown.draft == other.draft

  end_editing()
  if other.draft != @draft { @history.record(@step) }
  @guest = other
}

// Makes this the player's own draft, as one step for Undo.
fn change_to(next: Draft) {
  end_editing()
  if next == @draft { return }
  @history.record(@step)
  store(next)
}

// `typed` is all that the field holds.
pub fn type_piece(at: Spot, typed: Str) {
  select(at)
  (piece, met) = (piece_from(typed), @limits_met.after_typing(@draft.piece_at(at), typed))
  if piece != @draft.piece_at(at) {
    if not @is_typing { @history.record(@step) }
    store(@draft.with_piece(at, piece))
    @is_typing = true
  }

  @limits_met = met
}

// Takes a suggestion, and goes on to the next blank if there is one.
pub fn pick(piece: Piece) {
  lead_before = copy @lead
  change_to(@draft.with_piece(@spot, piece))
  @held_lead = lead_before
  select(@draft.next_blank(@spot) else @spot)
}

pub fn add_leg() {
  change_to(@draft.with_leg_count(@draft.legs.size + 1))
  select(Spot { leg: @draft.legs.size - 1, side: :top })
}

pub fn remove_leg() { change_to(@draft.with_leg_count(@draft.legs.size - 1)) }

pub fn clear() {
  change_to(Draft.blank(@draft.legs.size))
  select(first_spot)
}

// Returns how many of the player's pieces had to be replaced.
pub fn finish_draft() -> Int { finish_and_show(copy @draft) }

fn finish_and_show(unfinished: Draft) -> Int {
  claim before change_to(next) { next.legs.size == unfinished.legs.size }
  claim last change_to(next) returned _ and result == pieces_lost(unfinished.legs, next.legs)

  found = finished(unfinished)
  replaced = replaced_count(unfinished, found)
  change_to(found.draft)
  replaced
}

pub fn surprise() { change_to(finished(Draft.blank(@draft.legs.size)).draft) }

fn finished(unfinished: Draft) -> Trick {
  seed = Random.below(1_000_000_000)
  finish(@index, unfinished, seed) else panic("the words make no trick of this size")
}

pub fn step_back() {
  var earlier = copy @step
  if @history.undo(edit earlier) { go_to(earlier) }
}

pub fn step_forward() {
  var later = copy @step
  if @history.redo(edit later) { go_to(later) }
}

fn go_to(other: Step) {
  store(other.own_draft)
  @guest = other.guest
}

fn store(next: Draft) {
  end_editing()
  @guest = none
  @saved.set(notation.write(next))
}

// Undo would otherwise erase what was just done in another tab. It can still send a guest away.
fn forget_history() {
  end_editing()
  @history.clear()
  if @guest is not none { @history.record(Step { ..@step, guest: none }) }
}
