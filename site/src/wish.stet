// What's typed in "Your words", which are the wanted ones, and in "But not", which are unwanted.
import unicode
import ./lexicon

pub table Field | most_words: Int {
  wanted        | 3
  unwanted      | 6
}

// These have the words as they were typed.
pub type Fault = no_words | too_many(Field) | unlisted(Field, List<Text>) | in_both(List<Text>)

// A refusal gives all that's wrong at once.
pub type Wish = refused(List<Fault>) | words(wanted: List<Text>, unwanted: List<Text>)

pub fn read(wanted_text: Str, unwanted_text: Str) -> Wish {
  spec wanted_words = typed_words(wanted_text).map(word => word.lower_ascii())
  spec unwanted_words = typed_words(unwanted_text).map(word => word.lower_ascii())
  claim (result is :words(_, _))
    == (1 <= wanted_words.size <= 3
      and unwanted_words.size <= 6
      and (every word in wanted_words { lexicon.is_listed(word) })
      and every word in unwanted_words { lexicon.is_listed(word) and not wanted_words.has(word) })
  claim if result is :words(_, _) { result == :words(wanted_words, unwanted_words) }

  (wanted, unwanted) = (typed_words(wanted_text), typed_words(unwanted_text))
  var faults = faults_in(:wanted, wanted) + faults_in(:unwanted, unwanted)
  in_both = among(unwanted, lowered(wanted))
  if not in_both.is_empty() { faults.push(:in_both(in_both)) }
  if faults.is_empty() { :words(lowered(wanted), lowered(unwanted)) } else { :refused(faults) }
}

// What's wrong with one field, whatever the other has.
fn faults_in(field: Field, typed: [Text]) -> List<Fault> {
  unlisted = typed.filter(word => not lexicon.is_listed(word.lower_ascii()))
  var faults = List<Fault>()
  if field == :wanted and typed.is_empty() { faults.push(:no_words) }
  if typed.size > field.most_words { faults.push(:too_many(field)) }
  if not unlisted.is_empty() { faults.push(:unlisted(field, unlisted)) }
  faults
}

fn among(typed: [Text], words: [Text]) -> List<Text> {
  typed.filter(word => words.has(word.lower_ascii()))
}

fn lowered(typed: [Text]) -> List<Text> { typed.map(word => word.lower_ascii()) }

pub fn has(text: Str, word: Str) -> Bool {
  typed_words(text).any(typed => typed.equals_no_case_ascii(word))
}

// It's none if there's no room. What's been typed stays as it is, even if it isn't listed.
pub fn with_word(text: Str, word: Str) -> Text? {
  if has(text, word) { return text }
  if typed_words(text).size >= Field.wanted.most_words { return none }
  gap = if text == "" or text.ends_with(" ") { "" } else { " " }
  "{text}{gap}{word.upper_ascii()}"
}

// A word that's given twice counts once, as it was first typed.
fn typed_words(text: Str) -> List<Text> {
  spaced = text.replace(",", " ")
  var words = List<Text>(), seen = Set<Text>()
  for word in unicode.words(spaced) {
    if seen.add(word.lower_ascii()) { words.push(word) }
  }

  words
}
