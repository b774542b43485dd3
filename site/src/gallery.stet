// Small pictures of finished elephants, any of which can be put on the stage.
import icons { Icon }
import widgets/toasts
import ./bench
import ./herd
import ./notation
import ./picture { Picture }
import ./scene { Scene }
import ./trick { Trick }
import ./word_list { WordList }

pub view Gallery() {
  if not herd.kept.is_empty() {
    <Shelf title="Your herd" tricks={herd.kept} is_own={true}/>
  }
  <Shelf title="The circus's own herd" tricks={herd.examples} is_own={false}/>
}

view Shelf(title: Str, tricks: [Trick], is_own: Bool) {
  <section class="shelf" class.own={is_own}>
    <h2>{title}</h2>
    <ul tabindex="-1">
      for trick in tricks key notation.write(trick.draft) {
        <li>
          <Card trick={trick} label="Open {name_of(trick)}">
            <WordList words={trick.draft.words_in(:standing)}/>
          </Card>
          if is_own {
            <button
              class="icon small release"
              aria-label="Release {name_of(trick)}"
              title="Release"
              on.click={release(trick)}
            >
              <Icon name={icons.x}/>
            </button>
          }
        </li>
      }
    </ul>
  </section>
}

fn name_of(trick: Trick) -> Text { trick.draft.words_in(:standing).join(", ") }

// The children go beneath the picture.
pub view Card(trick: Trick, label: Str, children: view()) {
  // Looking at her can't change the draft or the herd.
  claim never uses Storage.set

  var is_pointed_at = false

  fn put_on_stage() {
    bench.look_at(trick)
    Window.scroll_into_view("stage")
  }

  <button
    class="plain poster"
    aria-label={label}
    on.pointerenter={@is_pointed_at = true}
    on.pointerleave={@is_pointed_at = false}
    on.click={put_on_stage()}
  >
    <Picture
      scene={Scene.sliding(trick, if @is_pointed_at { 1.0 } else { 0.0 })}
      aria-hidden="true"
    />
    <span class="name">children()</span>
  </button>
}

action release(trick: Trick) {
  overlap if running

  herd.release(trick)
  if await toasts.show_with_button("She has left your herd.", "Bring her back") { herd.keep(trick) }
}
