// The part of the workshop that finds elephants that have the player's words, but not some others.
import icons { Icon }
import widgets/toasts
import ./bench
import ./draft { Pose }
import ./gallery { Card }
import ./haul { Haul }
import ./index
import ./notation
import ./trick { Trick }
import ./wish { Fault }
import ./word_list { WordList }

// `asked` is how many legs the elephant on the stage had.
type Result =
  | not_asked
  | refused(List<Fault>)
  | all_left_out(words: List<Text>, unwanted: List<Text>)
  | nothing(words: List<Text>, hopeless: List<Text>)
  | found(haul: Haul, asked: Int)

var typed = ""
var but_not = ""
var latest = Result.not_asked

pub fn has_word(word: Str) -> Bool { wish.has(@typed, word) }

// The field may be far from the word that was pressed, so a refusal is a toast.
pub fn add_word(word: Str) {
  if wish.with_word(@typed, word) is some(text) {
    @typed = text
  } else {
    toasts.show("There's no room for {word.upper_ascii()}. Your words can have up to three.")
  }
}

fn search() {
  claim bench.look_at never called

  asked = bench.draft.legs.size
  @latest = match wish.read(@typed, @but_not) {
    :refused(faults) => :refused(faults)
    :words(words, unwanted) => match haul.find(index.joints, words, asked, unwanted: unwanted) {
      :found(first) => :found(first, asked)
      :all_left_out => :all_left_out(words, unwanted)
      :nothing(hopeless) => :nothing(words, hopeless)
    }
  }
}

fn show_more() {
  :found(before, asked) = copy @latest else return
  next = before.more(index.joints)

  // The button is about to be disabled, and would drop the focus.
  if next.is_all { Window.focus("found") }
  @latest = :found(next, asked)
}

pub view Finder() {
  // The draft and the herd are just what's saved, so no search can change them.
  claim never uses Storage.set

  <div class="finder">
    <form on.submit={search()}>
      <label for="your-words">"Your words"</label>
      <input
        id="your-words"
        placeholder="such as happy birthday"
        autocomplete="off"
        autocapitalize="none"
        spellcheck="false"
        enterkeyhint="search"
        value={edit @typed}
      />
      <label for="but-not">"But not"</label>
      <input
        id="but-not"
        placeholder="any to leave out"
        autocomplete="off"
        autocapitalize="none"
        spellcheck="false"
        enterkeyhint="search"
        value={edit @but_not}
      />
      <button><Icon name={icons.search}/>"Find elephants"</button>
    </form>
    <div class="outcome">
      <p role="status" class="report" class.trouble={@latest is not :found(_, _)}>
        {report(@latest)}
      </p>
      if @latest is :found(found, _) {
        <button class="small" disabled={found.is_all} on.click={show_more()}>"More"</button>
      }
    </div>
    if @latest is :found(found, _) {
      <ul id="found" class="found" tabindex="-1" aria-label="Elephants that have your words">
        for trick in found.showing key notation.write(trick.draft) {
          <li><Find trick={trick} words={found.words}/></li>
        }
      </ul>
    }
  </div>
}

view Find(trick: Trick, words: [Text]) {
  (standing, slid) = (trick.draft.words_in(:standing), trick.draft.words_in(:slid))

  <Card trick={trick} label="Open {standing.join(", ")}, which slides to {slid.join(", ")}">
    for pose in Pose.all {
      <span class="pose {pose.name}">
        <WordList words={trick.draft.words_in(pose)} picked_out={words}/>
      </span>
    }
  </Card>
}

fn report(result: Result) -> Text {
  match result {
    :not_asked => ""
    :refused(faults) => faults.map(fault => explained(fault)).join(" ")
    :all_left_out(words, unwanted) => {
      wanted = in_capitals(words, "and")
      "Every elephant that has {wanted} also has {in_capitals(unwanted, "or")}, so none is left."
    }
    :nothing(words, []) => "{in_capitals(words, "and")} don't fit together in any elephant."
    :nothing(_, hopeless) => "No elephant can have {in_capitals(hopeless, "or")}, even alone."
    :found(found, asked) => {
      legs = "{spelled(found.leg_count)} legs"
      (without, such) = if found.unwanted.is_empty() {
        ("", "")
      } else {
        (", but not {in_capitals(found.unwanted, "or")}", " like that")
      }

      var text = "Found with {in_capitals(found.words, "and")}{without}, on {legs}."
      if found.leg_count != asked {
        text += " None{such} stands on {spelled(asked)}, so {legs} were needed."
      }

      if found.is_all {
        text += " Those are all."
      } else if not found.earlier.is_empty() {
        text += " That's {found.earlier.size + found.showing.size} so far."
      }

      text
    }
  }
}

fn explained(fault: Fault) -> Text {
  match fault {
    :no_words => "There are no words to look for. Give one, two or three."
    :too_many(:wanted) => "That's too many words. Give up to three."
    :unlisted(:wanted, words) => "{quoted_with_verb(words)} not listed."
    :too_many(:unwanted) => "“But not” has too many words. Give it up to six."
    :unlisted(:unwanted, words) => "In “But not”, {quoted_with_verb(words)} not listed."
    :in_both(words) => "{quoted_with_verb(words)} in both fields."
  }
}

fn quoted_with_verb(words: [Text]) -> Text {
  verb = if words.size == 1 { "is" } else { "are" }
  "{in_a_row(words.map(word => "“{word}”"), "and")} {verb}"
}

fn spelled(leg_count: Int) -> Str { ["two", "three", "four", "five", "six"][leg_count - 2] }

fn in_capitals(words: [Text], joiner: Str) -> Text {
  in_a_row(words.map(word => word.upper_ascii()), joiner)
}

fn in_a_row(items: [Text], joiner: Str) -> Text {
  last = items.size - 1
  if last == 0 { items[0] } else { "{items[..last].join(", ")} {joiner} {items[last]}" }
}
