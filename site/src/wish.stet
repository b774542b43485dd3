// What's typed in "Your words" and "But not".
import unicode
import ./lexicon

pub const most_words = 3
const most_unwanted = 6

// These have the words as they were typed.
pub type Fault =
  | no_words
  | too_many
  | unlisted(List<Text>)
  | too_many_unwanted
  | unlisted_unwanted(List<Text>)
  | in_both(List<Text>)

// A refusal gives all that's wrong at once.
pub type Wish = refused(List<Fault>) | words(wanted: List<Text>, unwanted: List<Text>)

pub fn read(text: Str, but_not: Str) -> Wish {
  spec given = typed_words(text).map(word => word.lower_ascii())
  spec left_out = typed_words(but_not).map(word => word.lower_ascii())
  claim (result is :words(_, _))
    == (1 <= given.size <= most_words
      and left_out.size <= most_unwanted
      and (every word in given { lexicon.is_listed(word) })
      and every word in left_out { lexicon.is_listed(word) and not given.has(word) })
  claim if result is :words(wanted, unwanted) { wanted == given and unwanted == left_out }

  (typed, typed_unwanted) = (typed_words(text), typed_words(but_not))
  wanted = typed.map(word => word.lower_ascii())
  (unlisted, unlisted_unwanted) = (unlisted_among(typed), unlisted_among(typed_unwanted))
  in_both = typed_unwanted.filter(word => wanted.has(word.lower_ascii()))
  var faults = List<Fault>()
  if typed.is_empty() { faults.push(:no_words) }
  if typed.size > most_words { faults.push(:too_many) }
  if not unlisted.is_empty() { faults.push(:unlisted(unlisted)) }
  if typed_unwanted.size > most_unwanted { faults.push(:too_many_unwanted) }
  if not unlisted_unwanted.is_empty() { faults.push(:unlisted_unwanted(unlisted_unwanted)) }
  if not in_both.is_empty() { faults.push(:in_both(in_both)) }
  if not faults.is_empty() { return :refused(faults) }
  :words(wanted, typed_unwanted.map(word => word.lower_ascii()))
}

fn unlisted_among(typed: [Text]) -> List<Text> {
  typed.filter(word => not lexicon.is_listed(word.lower_ascii()))
}

pub fn has(text: Str, word: Str) -> Bool {
  typed_words(text).any(typed => typed.equals_no_case_ascii(word))
}

// It's none if there's no room. What's been typed stays as it is, even if it isn't listed.
pub fn with_word(text: Str, word: Str) -> Text? {
  if has(text, word) { return text }
  if typed_words(text).size >= most_words { return none }
  gap = if text == "" or text.ends_with(" ") { "" } else { " " }
  "{text}{gap}{word.upper_ascii()}"
}

// A word that's given twice counts once, as it was first typed.
fn typed_words(text: Str) -> List<Text> {
  spaced = text.replace(",", " ")
  var words = List<Text>(), seen = Set<Text>()
  for word in unicode.words(spaced) {
    if seen.add(word.lower_ascii()) { words.push(word) }
  }

  words
}
