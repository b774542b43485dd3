// All that the page says about finding elephants.
import ./haul { Answer, Haul }
import ./wish { Fault }

// What a search was asked. `leg_count` is how many legs the elephant on the stage had.
pub data Question { wanted: List<Text>, unwanted: List<Text>, leg_count: Int }

pub fn for_answer(question: Question, answer: Answer) -> Text {
  wanted = in_capitals(question.wanted, "and")
  match answer {
    :found(haul) => for_haul(haul, question.leg_count)
    :all_left_out => {
      unwanted = in_capitals(question.unwanted, "or")
      "Every elephant that has {wanted} also has {unwanted}, so none is left."
    }
    :nothing([]) => "{wanted} don't fit together in any elephant."
    :nothing(hopeless) => "No elephant can have {in_capitals(hopeless, "or")}, even alone."
  }
}

fn for_haul(haul: Haul, legs_asked_for: Int) -> Text {
  legs = "{spelled(haul.leg_count)} legs"
  (without, such) = if haul.unwanted.is_empty() {
    ("", "")
  } else {
    (", but not {in_capitals(haul.unwanted, "or")}", " like that")
  }

  var text = "Found with {in_capitals(haul.words, "and")}{without}, on {legs}."
  if haul.leg_count != legs_asked_for {
    text += " None{such} stands on {spelled(legs_asked_for)}, so {legs} were needed."
  }

  if haul.is_all {
    text += " Those are all."
  } else if not haul.earlier.is_empty() {
    text += " That's {haul.earlier.size + haul.showing.size} so far."
  }

  text
}

pub fn for_refusal(faults: [Fault]) -> Text { faults.map(fault => for_fault(fault)).join(" ") }

fn for_fault(fault: Fault) -> Text {
  match fault {
    :no_words => "There are no words to look for. Give one, two or three."
    :too_many(:wanted) => "That's too many words. Give up to three."
    :unlisted(:wanted, words) => "{quoted_with_verb(words)} not listed."
    :too_many(:unwanted) => "“But not” has too many words. Give it up to six."
    :unlisted(:unwanted, words) => "In “But not”, {quoted_with_verb(words)} not listed."
    :in_both(words) => "{quoted_with_verb(words)} in both fields."
  }
}

pub fn no_room_for(word: Str) -> Text {
  "There's no room for {word.upper_ascii()}. Your words can have up to three."
}

fn quoted_with_verb(words: [Text]) -> Text {
  verb = if words.size == 1 { "is" } else { "are" }
  "{in_a_row(words.map(word => "“{word}”"), "and")} {verb}"
}

fn spelled(leg_count: Int) -> Str { ["two", "three", "four", "five", "six"][leg_count - 2] }

fn in_capitals(words: [Text], joiner: Str) -> Text {
  in_a_row(words.map(word => word.upper_ascii()), joiner)
}

fn in_a_row(items: [Text], joiner: Str) -> Text {
  last = items.size - 1
  if last == 0 { items[0] } else { "{items[..last].join(", ")} {joiner} {items[last]}" }
}
