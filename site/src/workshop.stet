// Everything for choosing an elephant's letters.
import widgets/combobox
import ./bench
import ./draft { Pose }
import ./finder { Finder }
import ./ladder { Ladder, follow_selection, spot_name }
import ./legs { Piece }
import ./notices { Notices }
import ./selection
import ./suggest { word_made }
import ./tools { Helpers, LegCount, UndoButtons }

pub view Workshop() {
  live list = combobox.choices(selection.suggestions, mode: :always_open, on.pick: pick(value))

  fn pick(piece: Piece) {
    selection.pick(piece)
    follow_selection()
  }

  <section class="workshop" aria-labelledby="workshop-title">
    <header>
      <h2 id="workshop-title">"Make your own"</h2>
      <LegCount/>
      <UndoButtons/>
    </header>
    <Finder/>
    <Notices/>
    <Helpers/>
    <Ladder list={@list}/>
    <Suggestions list={@list}/>
  </section>
}

view Suggestions(list: combobox.choices<Piece>) {
  count = selection.suggestions.size

  <div class="suggestions">
    <h3>
      "Pieces that fit {spot_name(selection.spot).lower_ascii()} "
      <small>
        if count == selection.most_suggestions {
          "the first {count}, type for others"
        } else {
          "{count} found"
        }
      </small>
    </h3>
    if count == 0 {
      <p class="nothing">
        "Nothing fits here with the pieces on either side. Change one of those, or press “Finish it”."
      </p>
    }
    <combobox.Listbox list={list} option_class="offer">
      view row(piece) { <Offer piece={piece}/> }
    </combobox.Listbox>
  </div>
}

view Offer(piece: Piece) {
  unfinished = if selection.spot.side == :top { "{piece}…" } else { "…{piece}" }

  <b class="offered" class.taken={piece == bench.draft.piece_at(selection.spot)}>{piece}</b>
  for pose in Pose.all {
    <span class="made {pose.name}">
      " {word_made(bench.draft, selection.spot, piece, pose) else unfinished}"
    </span>
  }
}
