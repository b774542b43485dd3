// What's typed in "Your words".
import unicode
import ./lexicon

pub const most_words = 3

// A refusal gives all that's wrong at once, and has the unlisted words as they were typed.
pub type Wish = blank | refused(is_too_many: Bool, unlisted: List<Text>) | words(List<Text>)

pub fn read(text: Str) -> Wish {
  spec given = typed_words(text)
  claim (result is :words(_))
    == (1 <= given.size <= most_words
      and every word in given { lexicon.is_listed(word.lower_ascii()) })
  claim if result is :words(words) { words == given.map(word => word.lower_ascii()) }

  typed = typed_words(text)
  if typed.is_empty() { return :blank }
  is_too_many = typed.size > most_words
  unlisted = typed.filter(word => not lexicon.is_listed(word.lower_ascii()))
  if is_too_many or not unlisted.is_empty() { return :refused(is_too_many, unlisted) }
  :words(typed.map(word => word.lower_ascii()))
}

pub fn has(text: Str, word: Str) -> Bool {
  typed_words(text).any(typed => typed.equals_no_case_ascii(word))
}

// It's none if there's no room. What's been typed stays as it is, even if it isn't listed.
pub fn with_word(text: Str, word: Str) -> Text? {
  if has(text, word) { return text }
  if typed_words(text).size >= most_words { return none }
  gap = if text == "" or text.ends_with(" ") { "" } else { " " }
  "{text}{gap}{word.upper_ascii()}"
}

// A word that's given twice counts once, as it was first typed.
fn typed_words(text: Str) -> List<Text> {
  spaced = text.replace(",", " ")
  var words = List<Text>(), seen = Set<Text>()
  for word in unicode.words(spaced) {
    if seen.add(word.lower_ascii()) { words.push(word) }
  }

  words
}
