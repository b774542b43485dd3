// The picture, with its count of legs and the controls that slide it.
import icons { Icon }
import ./bench
import ./draft { Pose }
import ./ladder { field_id }
import ./layout { frame_for, spot_at, stride }
import ./picture { Picture }
import ./sharing { Sharing }
import ./show
import ./word_list { WordList }

// A hand that means to click may still wander by this many pixels.
const click_slack = 4.0

pub view Stage() {
  <section class="stage" aria-label="The elephant">
    <Performer/>
    <div class="caption">
      // It would be tiresome to hear the count every few seconds while she performs.
      <p class="count" aria-live={if show.is_playing { "off" } else { "polite" }}>
        <b>"{bench.draft.legs_in(show.pose).size}"</b>
        " legs"
      </p>
      <Reading/>
      <Controls/>
    </div>
    <Sharing/>
  </section>
}

view Performer() {
  // A press that ends where it began is a click on a piece, and not a drag.
  var pressed_x: F64? = none

  fn press(event: PointerEvent) {
    if event.button != 0 or show.is_dragging { return }
    @pressed_x = event.client_x
    show.grab(event.id, event.client_x)
  }

  fn move(event: PointerEvent) {
    if @pressed_x is some(x) and (event.client_x - x).abs() > click_slack { @pressed_x = none }
    if @pressed_x is none {
      show.pull(event.id, event.client_x, F64(stride) * scale_of(event))
    }
  }

  fn release(event: PointerEvent) {
    show.let_go(event.id)
    if @pressed_x.take() is not none { edit_piece_under(event) }
  }

  <Picture
    id="stage"
    scene={show.scene}
    selected={bench.spot}
    role="img"
    aria-label="An elephant whose legs read {bench.draft.words_in(show.pose).join(", ")}"
    class.dragging={show.is_dragging}
    class.unfinished={not show.can_slide}
    on.pointerdown={press(event)}
    on.pointermove={move(event)}
    on.pointerup={release(event)}
    on.pointercancel={
      @pressed_x = none
      show.let_go(event.id)
    }
  />
}

fn scale_of(event: PointerEvent) -> F64 {
  frame_for(bench.draft).scale_in(event.width, event.height)
}

fn edit_piece_under(event: PointerEvent) {
  across = (event.x - event.width / 2.0) / scale_of(event)
  down = (event.y - event.height / 2.0) / scale_of(event)
  spot = spot_at(bench.draft, show.pose, across, down) else return
  Window.focus(field_id(spot))
}

view Reading() {
  <div class="reading">
    if show.can_slide {
      for pose in Pose.all {
        <p class="words {pose.name}" class.current={pose == show.pose}>
          <WordList words={bench.draft.words_in(pose)}/>
        </p>
      }
      <small>
        "The same {bench.draft.letter_count()} letters both ways. Drag her feet and see."
      </small>
    } else {
      <p>"She won't budge until every leg is a word, both ways."</p>
    }
  </div>
}

view Controls() {
  <div class="controls">
    <button class="primary" disabled={not show.can_slide} on.click={show.slide()}>
      <Icon name={icons.arrow_left_right}/>
      "Slide"
    </button>
    <button
      class="icon"
      aria-label={if show.is_playing { "Pause" } else { "Play" }}
      title={if show.is_playing { "Pause" } else { "Play" }}
      disabled={not show.can_slide}
      on.click={show.play_or_pause()}
    >
      <Icon name={if show.is_playing { icons.pause } else { icons.play }}/>
    </button>
  </div>
}
