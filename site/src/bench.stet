// Which elephant is being worked on: the player's saved draft, or a guest in front of it. Every
// change to either is made here, and so is Undo.
import storage
import extra/undo
import ./draft { Draft, Spot }
import ./legs { Piece }
import ./notation
import ./selection
import ./trick { Trick }

pub const sample = "copy-cat.tom-ato.pot-ter.bet-ray"

live saved = storage.slot<Text>("draft", sample, on.outside_change: forget_history())
live own_draft = notation.read(@saved.value) else Draft.blank(4)

// An elephant from a link, a herd or a search stands in front of the player's own draft, in this
// tab alone. She only takes its place once the player changes her.
var guest: Trick? = none

pub live draft = @guest?.draft else @own_draft
pub live trick = Trick.of(@draft)

// Whether changing the elephant on the stage would cost the player some work of their own.
pub live hides_own_draft =
  @own_draft != @draft and @own_draft.letter_count() > 0 and notation.write(@own_draft) != sample

data Step { own_draft: Draft, guest: Trick? }

live step = Step { own_draft: @own_draft, guest: @guest }
var history = undo.History<Step>.new()
pub live can_undo = @history.can_undo()
pub live can_redo = @history.can_redo()

pub fn look_at(other: Trick) {
  // Only a guest stays on the stage when another tab changes the draft.
  claim @guest is some(shown) and shown.draft == other.draft

  selection.end_editing()
  if other.draft != @draft { @history.record(@step) }
  @guest = other
}

// Makes this the player's own draft, as one step for Undo.
pub fn change_to(next: Draft) {
  selection.end_editing()
  if next == @draft { return }
  @history.record(@step)
  store(Step { own_draft: next, guest: none })
}

// This is how the selected piece is edited, so it's the one change that doesn't end its editing.
pub fn change_piece(spot: Spot, piece: Piece, joins_last_step: Bool = false) {
  if piece == @draft.piece_at(spot) { return }
  if not joins_last_step { @history.record(@step) }
  store(Step { own_draft: @draft.with_piece(spot, piece), guest: none })
}

pub fn step_back() {
  var earlier = copy @step
  if @history.undo(edit earlier) { go_to(earlier) }
}

pub fn step_forward() {
  var later = copy @step
  if @history.redo(edit later) { go_to(later) }
}

fn go_to(other: Step) {
  selection.end_editing()
  store(other)
}

fn store(next: Step) {
  @guest = next.guest
  @saved.set(notation.write(next.own_draft))
}

// Undo would otherwise erase what was just done in another tab. It can still send a guest away.
fn forget_history() {
  selection.end_editing()
  @history.clear()
  if @guest is not none { @history.record(Step { ..@step, guest: none }) }
}
