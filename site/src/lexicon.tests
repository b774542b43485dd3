test "every word is made of a to z, and none is too long for a leg" {
  for word in words {
    expect 1 <= word.size <= longest_word
    expect word.bytes.all(letter => letter is 'a'..='z')
  }
}

test "no word is in the files twice" {
  expect words.size == words_in(headword_file).size + words_in(form_file).size
}

expect is_listed("elephant") and is_headword("elephant")
expect is_listed("trunks") and not is_headword("trunks")
expect not is_listed("") and not is_listed("eleph")

fn is_vowel(letter: u8) -> Bool { letter is 'a' | 'e' | 'i' | 'o' | 'u' }

// The U of QU is no vowel, so QUIZ has the same shape as WHIZ.
fn shape_of(word: Str) -> Text {
  word.replace("qu", "q").bytes.map(letter => if is_vowel(letter) { "v" } else { "c" }).join("")
}

fn has_one_vowel(word: Str) -> Bool { shape_of(word).bytes.count(kind => kind == 'v') == 1 }

// A last consonant is doubled after one stressed vowel, as in ZIPPED and UNZIPPED but not GOSSIPED.
fn doubles_its_last_letter(word: Str) -> Bool {
  if not shape_of(word).ends_with("cvc") or word[word.size - 1] is 'w' | 'x' | 'y' { return false }
  if has_one_vowel(word) or word is "admit" | "occur" | "omit" | "refer" { return true }
  ["un", "re", "up", "out", "over"].any(prefix => {
    word.strip_prefix(prefix) is some(root) and is_headword(root) and has_one_vowel(root)
  })
}

// How English spells a word with each of its regular endings.
fn forms_of(word: Str) -> List<Text> {
  (stem, last) = (word[..word.size - 1], word[word.size - 1..])
  if word.ends_with("ie") { return ["{word}s", "{word}d", "{word[..word.size - 2]}ying"] }
  if last == "y" and shape_of(word).ends_with("cc") {
    // SHYER, SLYER and their like keep the Y.
    kept: List<Text> = if word.size == 3 { ["{word}er", "{word}est"] } else { [] }
    return kept + ["{word}ing"] + ["es", "ed", "er", "est"].map(ending => "{stem}i{ending}")
  }

  base = if last == "e" {
    "{stem}"
  } else if doubles_its_last_letter(word) {
    word + last
  } else {
    "{word}"
  }

  keeps_e = word.ends_with("ee") or word.ends_with("ye") or word.ends_with("oe") or word == "singe"
  is_hissed = ["s", "x", "z", "sh", "ch"].any(end => word.ends_with(end))
    and word is not "epoch" | "loch" | "monarch" | "stomach"
  [
    if is_hissed or word == "echo" { "{word}es" } else { "{word}s" },
    if keeps_e { "{word}ing" } else { "{base}ing" },
    "{base}ed",
    "{base}er",
    "{base}est",
  ]
}

test "every form is a headword with an ending, spelled as English spells it" {
  var well_spelled = Set<Text>()
  for headword in headwords {
    for form in forms_of(headword) { well_spelled.add(form) }
  }

  expect words_in(form_file).filter(form => not well_spelled.has(form)) == []
}
