// The buttons that change a whole draft at once.
import icons { Icon }
import widgets/toasts
import ./bench
import ./draft { Draft, Spot, fewest_legs, most_legs }
import ./finish { finish, pieces_lost, replaced_count }
import ./index
import ./selection
import ./trick { Trick }

fn add_leg() {
  count = bench.draft.legs.size
  bench.change_to(bench.draft.with_leg_count(count + 1))
  selection.visit(Spot { leg: count, side: :top })
}

fn remove_leg() {
  bench.change_to(bench.draft.with_leg_count(bench.draft.legs.size - 1))
}

fn start_afresh() {
  bench.change_to(Draft.blank(bench.draft.legs.size))
  selection.visit(selection.first_spot)
}

fn surprise() {
  bench.change_to(finished(Draft.blank(bench.draft.legs.size)).draft)
}

// Returns how many of the player's pieces had to be replaced.
fn finish_draft() -> Int {
  spec unfinished = old bench.draft
  claim before bench.change_to(next) { next.legs.size == unfinished.legs.size }
  claim last bench.change_to(next) returned _ and result == pieces_lost(unfinished.legs, next.legs)

  found = finished(bench.draft)
  replaced = replaced_count(bench.draft, found)
  bench.change_to(found.draft)
  replaced
}

// Blanks are expected to change, but the player is told if one of their own pieces had to.
fn tell_of_replacements(count: Int) {
  if count > 0 {
    toasts.show("Finished, by replacing {count} of your pieces.")
  }
}

// Finish it and Surprise me are the same search, and chance makes its answer differ each time.
fn finished(unfinished: Draft) -> Trick {
  seed = Random.below(1_000_000_000)
  finish(index.joints, unfinished, seed) else panic("the words make no trick of this size")
}

pub view LegCount() {
  count = bench.draft.legs.size

  <div class="tools tight">
    <button
      class="icon ghost small"
      aria-label="One leg fewer"
      disabled={count == fewest_legs}
      on.click={remove_leg()}
    >
      <Icon name={icons.minus}/>
    </button>
    <span class="leg-count">"{count} legs"</span>
    <button
      class="icon ghost small"
      aria-label="One leg more"
      disabled={count == most_legs}
      on.click={add_leg()}
    >
      <Icon name={icons.plus}/>
    </button>
  </div>
}

pub view UndoButtons() {
  <div class="tools tight">
    <button
      class="icon ghost small"
      aria-label="Undo"
      title="Undo"
      disabled={not bench.can_undo}
      on.click={bench.step_back()}
    >
      <Icon name={icons.undo_2}/>
    </button>
    <button
      class="icon ghost small"
      aria-label="Redo"
      title="Redo"
      disabled={not bench.can_redo}
      on.click={bench.step_forward()}
    >
      <Icon name={icons.redo_2}/>
    </button>
  </div>
}

pub view Helpers() {
  <div class="tools even">
    <button on.click={start_afresh()}><Icon name={icons.eraser}/>"Start afresh"</button>
    <button disabled={bench.trick is not none} on.click={tell_of_replacements(finish_draft())}>
      <Icon name={icons.wand_sparkles}/>
      "Finish it"
    </button>
    <button on.click={surprise()}><Icon name={icons.dices}/>"Surprise me"</button>
  </div>
}
