// The picture, with its count of legs and the controls that slide it.
import icons { Icon }
import ./bench
import ./draft { Draft, Pose }
import ./layout { frame_for, stride }
import ./picture { Picture }
import ./sharing { Sharing }
import ./show

pub view Stage() {
  words = bench.draft.words_in(show.pose)

  <section class="stage" aria-label="The elephant">
    <Picture
      id="stage"
      draft={bench.draft}
      shift={show.shift}
      role="img"
      aria-label="An elephant whose legs read {words.join(", ")}"
      class.dragging={show.is_dragging}
      class.unfinished={not show.can_slide}
      on.pointerdown={if event.button == 0 { show.grab(event.id, event.client_x) }}
      on.pointermove={show.pull(event.id, event.client_x, pixels_per_place(bench.draft, event))}
      on.pointerup={show.let_go(event.id)}
      on.pointercancel={show.let_go(event.id)}
    />
    <div class="caption">
      // It would be tiresome to hear the count every few seconds while she performs.
      <p class="count" aria-live={if show.is_playing { "off" } else { "polite" }}>
        <b>"{words.size}"</b>
        " legs"
      </p>
      <Reading/>
      <Controls/>
    </div>
    <Sharing/>
  </section>
}

// The picture is drawn as large as will fit its box both ways.
fn pixels_per_place(draft: Draft, event: PointerEvent) -> F64 {
  frame = frame_for(draft)
  F64(stride) * min(event.width / F64(frame.width), event.height / F64(frame.height))
}

view Reading() {
  <div class="reading">
    if show.can_slide {
      for pose in Pose.all {
        <p class="words {pose.name}" class.current={pose == show.pose}>
          {bench.draft.words_in(pose).join(" · ")}
        </p>
      }
      <small>
        "The same {bench.draft.letter_count()} letters both ways. Drag her feet and see."
      </small>
    } else {
      <p>"She won't budge until every leg is a word, both ways."</p>
    }
  </div>
}

view Controls() {
  <div class="controls">
    <button class="primary" disabled={not show.can_slide} on.click={show.slide()}>
      <Icon name={icons.arrow_left_right}/>
      "Slide"
    </button>
    <button
      class="icon"
      aria-label={if show.is_playing { "Pause" } else { "Play" }}
      title={if show.is_playing { "Pause" } else { "Play" }}
      disabled={not show.can_slide}
      on.click={show.play_or_pause()}
    >
      <Icon name={if show.is_playing { icons.pause } else { icons.play }}/>
    </button>
  </div>
}
