// What the player should know while changing the pieces. It takes the hint's place, so that no
// field moves as it comes and goes.
import ./bench
import ./selection

// Stet's look has its own styles for #notices, so this id, and the class with it, go by another
// name.
pub const notices_id: HtmlName = "cautions"

pub view Notices() {
  <div class="room">
    <p class="hint">
      "Each piece has to make both of the words beside it. Type your own, or pick from those that fit."
      " Press a listed word to add it to your words."
    </p>
    <div id={notices_id} class="cautions" role="status">
      if bench.hides_own_draft {
        <p>"Your own draft is behind her. Changing her will replace it."</p>
      }
      if selection.limits_met.alphabet { <p>"A piece takes only the letters A to Z."</p> }
      if selection.limits_met.length { <p>"A piece has seven letters at most."</p> }
    </div>
  </div>
}
