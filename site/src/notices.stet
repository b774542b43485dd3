// What the player should know while changing the pieces. It takes the hint's place, so that no
// field moves as it comes and goes.
import ./bench

pub view Notices() {
  <div class="room">
    <p class="hint">
      "Each piece has to make both of the words beside it. Type your own, or pick from those that fit."
      " Press a listed word to add it to your words."
    </p>
    <div id="notices" class="cautions" role="status">
      if bench.hides_own_draft {
        <p>"Your own draft is behind her. Changing her will replace it."</p>
      }
    </div>
  </div>
}
