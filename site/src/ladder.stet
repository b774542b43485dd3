// The fields for the pieces. They're laid like bricks, with the tops down one side and the feet
// down the other, so that each is beside the two words that it has to make.
import icons { Icon }
import widgets/combobox
import ./bench
import ./draft { Pose, Spot, Verdict }
import ./finder
import ./legs { Leg, Piece }
import ./notices { notices_id }
import ./selection

pub fn field_id(spot: Spot) -> HtmlName { "piece-{spot.side.name}-{spot.leg}" }

var is_in_field = false

// The focus follows the selection if it was in a field. It isn't put there otherwise, since a
// phone's keyboard would then cover the suggestions.
pub fn follow_selection() {
  if @is_in_field { Window.focus(field_id(selection.spot)) }
}

pub fn spot_name(spot: Spot) -> Text {
  "{if spot.side == :top { "Top" } else { "Foot" }} {spot.leg + 1}"
}

// The poses' words take turns down the rows, below a row of headings.
fn row_of(pose: Pose, place: Int) -> Int {
  2 * place + if pose == :slid { 2 } else { 3 }
}

// Every field works the one list of suggestions, which is for whichever piece is selected.
pub view Ladder(list: combobox.choices<Piece>) {
  <div class="ladder">
    <span class="heading">"Above the cut"</span>
    <span class="heading key"><i class="standing">"Standing"</i><i class="slid">"Slid"</i></span>
    <span class="heading">"Below the cut"</span>
    for spot in bench.draft.spots() key spot { <PieceField spot={spot} list={list}/> }
    for pose in Pose.all {
      for place, leg in bench.draft.legs_in(pose) key place {
        <Word leg={leg} pose={pose} place={place} verdict={bench.draft.verdict(pose, place)}/>
      }
    }
  </div>
}

fn word_id(pose: Pose, place: Int) -> HtmlName { "word-{pose.name}-{place}" }

view PieceField(spot: Spot, list: combobox.choices<Piece>) {
  (standing, slid) = (spot.place_in(:standing), spot.place_in(:slid))

  // As a Piece, the field would skip its handler for text that's too long, and leave that showing.
  letters: Text = bench.draft.piece_at(spot)

  <input
    id={field_id(spot)}
    class={if spot.side == :top { "top" } else { "foot" }}
    class.long={letters.size > 5}
    class.selected={spot == selection.spot}
    style.grid-row="{min(row_of(:standing, standing), row_of(:slid, slid))} / span 2"
    aria-label={spot_name(spot)}
    aria-describedby="{word_id(:standing, standing)} {word_id(:slid, slid)} {notices_id}"
    role="combobox"
    aria-autocomplete="list"
    aria-expanded={spot == selection.spot and list.is_showing}
    aria-controls={list.id}
    aria-activedescendant={if spot == selection.spot { list.active_id }}
    placeholder="?"
    autocomplete="off"
    autocapitalize="none"
    spellcheck="false"
    value={letters}
    on.focus={
      @is_in_field = true
      selection.visit(spot)
      list.start_over()
    }
    on.blur={@is_in_field = false}
    on.input={
      selection.type_piece(spot, value)
      list.start_over()
    }
    on.keydown={_ = list.press(event)}
  />
}

table remark(verdict: Verdict) -> Str {
  :open     => "unfinished"
  :unlisted => "not listed"
  :repeated => "not new"
  :good     => "listed"
}

view Word(leg: Leg, pose: Pose, place: Int, verdict: Verdict) {
  claim never uses Storage.set

  <div
    id={word_id(pose, place)}
    class="word {pose.name} {verdict.name}"
    class.selected={selection.spot.place_in(pose) == place}
    style.grid-row="{row_of(pose, place)}"
  >
    if verdict == :good {
      <button
        class="plain"
        class.mine={finder.has_word(leg.word())}
        title="Add to your words"
        on.click={finder.add_word(leg.word())}
      >
        <Letters leg={leg}/>
        <Icon name={icons.check}/>
      </button>
    } else {
      <Letters
        leg={leg}
        lacks_top={bench.draft.lacks(:top, pose, place)}
        lacks_foot={bench.draft.lacks(:foot, pose, place)}
      />
    }
    <small class.sr-only={verdict is :good | :open}>{remark(verdict)}</small>
  </div>
}

view Letters(leg: Leg, lacks_top: Bool = false, lacks_foot: Bool = false) {
  <span class="letters">
    {leg.top}
    if lacks_top { "…" }
    <span class="lower">{leg.foot}</span>
    if lacks_foot { "…" }
  </span>
}
