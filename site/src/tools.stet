// The buttons that change a whole draft at once.
import icons { Icon }
import widgets/toasts
import ./bench
import ./draft { fewest_legs, most_legs }

pub view LegCount() {
  count = bench.draft.legs.size

  <div class="tools tight">
    <button
      class="icon ghost small"
      aria-label="One leg fewer"
      disabled={count == fewest_legs}
      on.click={bench.remove_leg()}
    >
      <Icon name={icons.minus}/>
    </button>
    <span class="leg-count">"{count} legs"</span>
    <button
      class="icon ghost small"
      aria-label="One leg more"
      disabled={count == most_legs}
      on.click={bench.add_leg()}
    >
      <Icon name={icons.plus}/>
    </button>
  </div>
}

pub view UndoButtons() {
  <div class="tools tight">
    <button
      class="icon ghost small"
      aria-label="Undo"
      title="Undo"
      disabled={not bench.can_undo}
      on.click={bench.step_back()}
    >
      <Icon name={icons.undo_2}/>
    </button>
    <button
      class="icon ghost small"
      aria-label="Redo"
      title="Redo"
      disabled={not bench.can_redo}
      on.click={bench.step_forward()}
    >
      <Icon name={icons.redo_2}/>
    </button>
  </div>
}

pub view Helpers() {
  <div class="tools even">
    <button on.click={bench.clear()}><Icon name={icons.eraser}/>"Start afresh"</button>
    <button disabled={bench.trick is not none} on.click={finish_draft()}>
      <Icon name={icons.wand_sparkles}/>
      "Finish it"
    </button>
    <button on.click={bench.surprise()}><Icon name={icons.dices}/>"Surprise me"</button>
  </div>
}

// Blanks are expected to change, but the player is told if one of their own pieces had to.
fn finish_draft() {
  replaced = bench.finish_draft()
  if replaced > 0 {
    toasts.show("Finished, by replacing {replaced} of your pieces.")
  }
}
