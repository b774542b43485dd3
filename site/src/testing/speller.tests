// How English spells a word's regular endings. It owes nothing to forms.txt, which it checks.
import ../lexicon { is_headword }
import ./drafts { words_of }

fn is_vowel(letter: u8) -> Bool { letter is 'a' | 'e' | 'i' | 'o' | 'u' }

// The U of QU is no vowel, so QUIZ has the same shape as WHIZ.
fn shape_of(word: Str) -> Text {
  word.replace("qu", "q").bytes.map(letter => if is_vowel(letter) { "v" } else { "c" }).join("")
}

fn has_one_vowel(word: Str) -> Bool { shape_of(word).bytes.count(kind => kind == 'v') == 1 }

const stressed_at_the_end = """
  abet abhor abut admit allot annul aver befit debar debug defer defog demur deter embed emit equip
  excel expel extol impel incur infer inter occur omit rebel refer remit repel
  """

// A last consonant is doubled after one stressed vowel, as in ZIPPED and UNZIPPED but not GOSSIPED.
fn doubles_its_last_letter(word: Str) -> Bool {
  if not shape_of(word).ends_with("cvc") or word[word.size - 1] is 'w' | 'x' | 'y' { return false }
  if has_one_vowel(word) or words_of(stressed_at_the_end).has(word) { return true }
  ["un", "re", "up", "out", "over"].any(prefix => {
    word.strip_prefix(prefix) is some(root) and is_headword(root) and has_one_vowel(root)
  })
}

// Most words that end in O just take an S.
const taking_oes = """
  cargo domino echo forego forgo outdo overdo potato redo tomato undo veto
  """

fn with_s(word: Str) -> Text {
  if word is "fez" | "quiz" | "whiz" { return "{word}zes" }
  is_hissed = ["s", "x", "z", "sh", "ch"].any(end => word.ends_with(end))
    and word is not "epoch" | "loch" | "monarch" | "psych" | "stomach" | "tech"
  if is_hissed or words_of(taking_oes).has(word) { "{word}es" } else { "{word}s" }
}

// How English spells a word with each of its regular endings.
pub fn forms_of(word: Str) -> List<Text> {
  (stem, last) = (word[..word.size - 1], word[word.size - 1..])
  if word == "eerie" { return ["eerier", "eeriest"] }
  if word.ends_with("ie") { return ["{word}s", "{word}d", "{word[..word.size - 2]}ying"] }
  if last == "y" and shape_of(word).ends_with("cc") {
    // SHYER, SLYER and their like keep the Y.
    kept: List<Text> = if word.size == 3 { ["{word}er", "{word}est"] } else { [] }
    return kept + ["{word}ing"] + ["es", "ed", "er", "est"].map(ending => "{stem}i{ending}")
  }

  base = if last == "e" {
    "{stem}"
  } else if doubles_its_last_letter(word) {
    word + last
  } else if word.ends_with("ic") {
    "{word}k"
  } else {
    "{word}"
  }

  keeps_e = word.ends_with("ee") or word.ends_with("ye") or word.ends_with("oe") or word == "singe"
  [
    with_s(word),
    if keeps_e { "{word}ing" } else { "{base}ing" },
    "{base}ed",
    "{base}er",
    "{base}est",
  ]
}
