// The built-in words. They're in lower case here, and the page shows them in capitals.

pub const longest_word = 8

const headword_file: Str = embed "words/headwords.txt"

// These are the regular plurals and endings of the headwords, such as "cats" and "wading".
const form_file: Str = embed "words/forms.txt"

const headwords = Set.of(words_in(headword_file))
pub const words = Set.of(words_in(headword_file) + words_in(form_file))

fn words_in(file: Str) -> List<Text> {
  var found = List<Text>()
  for word in file.words() { found.push(word) }
  found
}

pub fn is_listed(word: Str) -> Bool { words.has(word) }

// A headword makes a better leg than a word that only adds an ending to one.
pub fn is_headword(word: Str) -> Bool { headwords.has(word) }
