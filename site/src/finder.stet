// The part of the workshop that finds elephants that have the player's words, but not some others.
import icons { Icon }
import widgets/toasts
import ./bench
import ./draft { Pose }
import ./gallery { Card }
import ./haul { Answer, Haul }
import ./index
import ./notation
import ./trick { Trick }
import ./wish { Fault, Field }
import ./word_list { WordList }
import ./wording { Question }

type Search = not_asked | refused(List<Fault>) | answered(Question, Answer)

var typed: Map<Field, Text> = Map.of(Field.all, field => (field, ""))
var latest = Search.not_asked

live found: Haul? = if @latest is :answered(_, :found(batch)) { batch } else { none }

live report = match @latest {
  :not_asked => ""
  :refused(faults) => wording.for_refusal(faults)
  :answered(question, answer) => wording.for_answer(question, answer)
}

pub fn has_word(word: Str) -> Bool { wish.has(@typed[:wanted], word) }

// The field may be far from the word that was pressed, so a refusal is a toast.
pub fn add_word(word: Str) {
  if wish.with_word(@typed[:wanted], word) is some(text) {
    @typed[:wanted] = text
  } else {
    toasts.show(wording.no_room_for(word))
  }
}

fn search() {
  claim bench.look_at never called

  leg_count = bench.draft.legs.size
  @latest = match wish.read(@typed[:wanted], @typed[:unwanted]) {
    :refused(faults) => :refused(faults)
    :words(wanted, unwanted) => :answered(
      Question { wanted, unwanted, leg_count },
      haul.find(index.joints, wanted, leg_count, unwanted: unwanted),
    )
  }
}

fn show_more() {
  :answered(question, :found(before)) = copy @latest else return
  next = before.more(index.joints)

  // The button is about to be disabled, and would drop the focus.
  if next.is_all { Window.focus("found") }
  @latest = :answered(question, :found(next))
}

pub view Finder() {
  // The draft and the herd are just what's saved, so no search can change them.
  claim never uses Storage.set

  <div class="finder">
    <form on.submit={search()}>
      <WordsField field={:wanted} id="your-words" label="Your words" hint="such as happy birthday"/>
      <WordsField field={:unwanted} id="but-not" label="But not" hint="any to leave out"/>
      <button><Icon name={icons.search}/>"Find elephants"</button>
    </form>
    <div class="outcome">
      <p role="status" class="report" class.trouble={@found is none}>{@report}</p>
      if @found is some(found) {
        <button class="small" disabled={found.is_all} on.click={show_more()}>"More"</button>
      }
    </div>
    if @found is some(found) {
      <ul id="found" class="found" tabindex="-1" aria-label="Elephants that have your words">
        for trick in found.showing key notation.write(trick.draft) {
          <li><Find trick={trick} words={found.words}/></li>
        }
      </ul>
    }
  </div>
}

view WordsField(field: Field, id: HtmlName, label: Str, hint: Str) {
  <label for={id}>{label}</label>
  <input
    id={id}
    placeholder={hint}
    autocomplete="off"
    autocapitalize="none"
    spellcheck="false"
    enterkeyhint="search"
    value={edit @typed[field]}
  />
}

view Find(trick: Trick, words: [Text]) {
  (standing, slid) = (trick.draft.words_in(:standing), trick.draft.words_in(:slid))

  <Card trick={trick} label="Open {standing.join(", ")}, which slides to {slid.join(", ")}">
    for pose in Pose.all {
      <span class="pose {pose.name}">
        <WordList words={trick.draft.words_in(pose)} picked_out={words}/>
      </span>
    }
  </Card>
}
