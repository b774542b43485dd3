// The picture, with its count of legs and the controls that slide it.
import icons { Icon }
import page
import ./bench
import ./draft { Pose, Spot }
import ./ladder { field_id }
import ./layout { frame_for, spot_at, stride }
import ./lexicon { longest_word }
import ./picture { Picture }
import ./selection
import ./sharing { Sharing }
import ./show
import ./word_list { WordList }

// A hand that means to click may still wander by this many pixels.
const click_slack = 4.0

pub view Stage() {
  <section class="stage" aria-label="The elephant">
    <Performer/>
    <div class="caption">
      // It would be tiresome to hear the count every few seconds while she performs.
      <p class="count" aria-live={if show.is_playing { "off" } else { "polite" }}>
        <b>"{bench.draft.legs_in(show.pose).size}"</b>
        " legs"
      </p>
      <Reading/>
      <Controls/>
    </div>
    <Sharing/>
  </section>
}

// `x` is in the window's pixels, and `piece` is the one that was under the pointer.
data Press { x: F64, piece: Spot? }

view Performer() {
  // A press that ends where it began is a click on a piece, and not a drag.
  var pressed: Press? = none

  fn press(event: PointerEvent) {
    if event.button != 0 or show.is_dragging { return }
    @pressed = Press { x: event.client_x, piece: piece_under(event) }
    show.grab(event.id, event.client_x)
  }

  fn move(event: PointerEvent) {
    if @pressed?.x is some(x) and (event.client_x - x).abs() > click_slack { @pressed = none }
    if @pressed is none {
      show.pull(event.id, event.client_x, F64(stride) * scale_of(event))
    }
  }

  // This may scroll the page, so it waits for the click, which is the last that a tap sends. Any
  // sooner, and the rest of the tap would land on whatever had come under the finger.
  fn edit_pressed_piece() {
    if @pressed.take()?.piece is some(spot) { Window.focus(field_id(spot)) }
  }

  // A keyboard reaches the fields by itself, so this needn't be a control.
  <div role="presentation" on.click={edit_pressed_piece()}>
    <Picture
      id="stage"
      scene={show.scene}
      selected={selection.spot}
      role="img"
      aria-label="An elephant whose legs read {bench.draft.words_in(show.pose).join(", ")}"
      class.dragging={show.is_dragging}
      class.unfinished={not show.can_slide}
      on.pointerdown={press(event)}
      on.pointermove={move(event)}
      on.pointerup={show.let_go(event.id)}
      on.pointercancel={
        @pressed = none
        show.let_go(event.id)
      }
    />
  </div>
}

fn scale_of(event: PointerEvent) -> F64 {
  frame_for(bench.draft).scale_in(event.width, event.height)
}

fn piece_under(event: PointerEvent) -> Spot? {
  across = (event.x - event.width / 2.0) / scale_of(event)
  down = (event.y - event.height / 2.0) / scale_of(event)
  spot_at(bench.draft, (try pixels_slid()) / scale_of(event), across, down)
}

// This is measured, since the strip is still gliding for a while after her pose has changed.
fn pixels_slid() -> F64? {
  (top, foot) = (try page.rect("#stage .top .spotlight"), try page.rect("#stage .foot .spotlight"))
  foot.x - top.x
}

view Reading() {
  <div class="reading">
    <div>
      if show.can_slide {
        for pose in Pose.all {
          <p class="words {pose.name}" class.current={pose == show.pose}>
            <WordList words={bench.draft.words_in(pose)}/>
          </p>
        }
        <LetterCount count={bench.draft.letter_count()}/>
      } else {
        <p>"She won't budge until every leg is a word, both ways."</p>
      }
    </div>
    <RoomForReading leg_count={bench.draft.legs.size}/>
  </div>
}

view LetterCount(count: Int) {
  <small>"The same {count} letters both ways. Drag her feet and see."</small>
}

// This has as many letters as a word can, and wide ones, so hardly any leg takes more room.
const wide_word = "HOMEWORK"

// This is never seen. It holds the room that long words would take, so that typing doesn't move the
// fields where they're below the stage.
view RoomForReading(leg_count: Int) {
  <div class="room">
    for count in leg_count..=leg_count + 1 {
      <p>{"{wide_word}\u{a0}· ".repeat(count - 1)}{wide_word}</p>
    }
    <LetterCount count={leg_count * longest_word}/>
  </div>
}

view Controls() {
  <div class="controls">
    <button class="primary" disabled={not show.can_slide} on.click={show.slide()}>
      <Icon name={icons.arrow_left_right}/>
      "Slide"
    </button>
    <button
      class="icon"
      aria-label={if show.is_playing { "Pause" } else { "Play" }}
      title={if show.is_playing { "Pause" } else { "Play" }}
      disabled={not show.can_slide}
      on.click={show.play_or_pause()}
    >
      <Icon name={if show.is_playing { icons.pause } else { icons.play }}/>
    </button>
  </div>
}
