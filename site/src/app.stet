// How Many Legs: a maker of vanishing tricks, in which an elephant stands on words.
import site
import widgets/toasts
import ./bench
import ./gallery { Gallery }
import ./herd
import ./printout { Printout }
import ./selection
import ./sharing
import ./stage { Stage }
import ./tools
import ./trick { keeps_the_rules }
import ./workshop { Workshop }

const config = site.Config { base: "./" }

// An elephant is only kept, shared or printed by way of a function that takes a finished Trick.
claim never uses Storage.set except [bench.store, herd.keep, herd.release]
claim never uses Clipboard except [Clipboard.write]

claim before Clipboard.write(text) {
  any sharing.link_to(trick) returned link { link == text and keeps_the_rules(trick.draft.legs) }
}

claim never uses Window.print except [sharing.print_out]

// The saved draft is only written by the player's own edits, so just looking can't erase it.
claim never uses Storage.set except [
  selection.type_piece, selection.pick, tools.add_leg, tools.remove_leg, tools.start_afresh,
  tools.finish_draft, tools.surprise, bench.step_back, bench.step_forward, herd.keep, herd.release,
]

view Page() {
  <main>
    <header class="masthead">
      <h1>"How Many Legs"</h1>
      <p>"Stand an elephant on words. Slide her feet, and she has new words and one more leg."</p>
    </header>
    <Stage/>
    <Workshop/>
    <Gallery/>
    <toasts.ToastList/>
  </main>
  <Printout/>
}
