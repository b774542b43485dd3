// The built-in words. They're in lower case here, and the page shows them in capitals.

pub const longest_word = 8

const headword_file: Str = embed "words/headwords.txt"

// These are the regular plurals and endings of the headwords, such as "cats" and "wading".
const form_file: Str = embed "words/forms.txt"

const headwords = Set.of(words_in(headword_file))
pub const words = Set.of(words_in(headword_file) + words_in(form_file))

fn words_in(file: Str) -> List<Text> {
  var found = List<Text>()
  for word in file.words() { found.push(word) }
  found
}

pub fn is_listed(word: Str) -> Bool { words.has(word) }

// A headword makes a better leg than a word that only adds an ending to one.
pub fn is_headword(word: Str) -> Bool { headwords.has(word) }

// These are the commoner words, which a search for elephants favors. The page only has to download
// a mark for each listed word, since the marks are worked out as it's built.
const familiar_file: Str = embed "words/familiar.txt"
const familiar_marks = marks_for(Set.of(words_in(familiar_file)))

fn marks_for(marked: Set<Text>) -> List<u8> {
  words.map(word => if marked.has(word) { 1 } else { 0 })
}

pub fn is_familiar(word: Str) -> Bool {
  words.position(word) is some(at) and familiar_marks[at] == 1
}
