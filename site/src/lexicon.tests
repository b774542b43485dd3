test "every word is made of a to z, and none is too long for a leg" {
  for word in words {
    expect 1 <= word.size <= longest_word
    expect word.bytes.all(letter => letter is 'a'..='z')
  }
}

test "no word is in the files twice" {
  expect words.size == words_in(headword_file).size + words_in(form_file).size
}

// Players have links and herds that were made from these words.
test "no word of the first edition has been taken out, so its elephants are still finished" {
  expect words_in(first_edition).size == 16_724
  expect words_in(first_edition).filter(word => not is_listed(word)) == []
}

const second_edition: Str = embed "words/second_edition.txt"

test "nor has any word that the second edition added" {
  expect words_in(second_edition).size == 14_604
  expect words_in(second_edition).filter(word => not is_listed(word)) == []
}

expect is_listed("elephant") and is_headword("elephant")
expect is_listed("trunks") and not is_headword("trunks")
expect not is_listed("") and not is_listed("eleph")
expect is_familiar("kitten") and not is_familiar("ziggurat") and not is_familiar("eleph")

fn is_vowel(letter: u8) -> Bool { letter is 'a' | 'e' | 'i' | 'o' | 'u' }

// The U of QU is no vowel, so QUIZ has the same shape as WHIZ.
fn shape_of(word: Str) -> Text {
  word.replace("qu", "q").bytes.map(letter => if is_vowel(letter) { "v" } else { "c" }).join("")
}

fn has_one_vowel(word: Str) -> Bool { shape_of(word).bytes.count(kind => kind == 'v') == 1 }

const stressed_at_the_end = """
  abet abhor abut admit allot annul aver befit debar debug defer defog demur deter embed emit equip
  excel expel extol impel incur infer inter occur omit rebel refer remit repel
  """

// A last consonant is doubled after one stressed vowel, as in ZIPPED and UNZIPPED but not GOSSIPED.
fn doubles_its_last_letter(word: Str) -> Bool {
  if not shape_of(word).ends_with("cvc") or word[word.size - 1] is 'w' | 'x' | 'y' { return false }
  if has_one_vowel(word) or words_in(stressed_at_the_end).has(word) { return true }
  ["un", "re", "up", "out", "over"].any(prefix => {
    word.strip_prefix(prefix) is some(root) and is_headword(root) and has_one_vowel(root)
  })
}

// Most words that end in O just take an S.
const taking_oes = """
  cargo domino echo forego forgo outdo overdo potato redo tomato undo veto
  """

fn with_s(word: Str) -> Text {
  if word is "fez" | "quiz" | "whiz" { return "{word}zes" }
  is_hissed = ["s", "x", "z", "sh", "ch"].any(end => word.ends_with(end))
    and word is not "epoch" | "loch" | "monarch" | "psych" | "stomach" | "tech"
  if is_hissed or words_in(taking_oes).has(word) { "{word}es" } else { "{word}s" }
}

// How English spells a word with each of its regular endings.
fn forms_of(word: Str) -> List<Text> {
  (stem, last) = (word[..word.size - 1], word[word.size - 1..])
  if word == "eerie" { return ["eerier", "eeriest"] }
  if word.ends_with("ie") { return ["{word}s", "{word}d", "{word[..word.size - 2]}ying"] }
  if last == "y" and shape_of(word).ends_with("cc") {
    // SHYER, SLYER and their like keep the Y.
    kept: List<Text> = if word.size == 3 { ["{word}er", "{word}est"] } else { [] }
    return kept + ["{word}ing"] + ["es", "ed", "er", "est"].map(ending => "{stem}i{ending}")
  }

  base = if last == "e" {
    "{stem}"
  } else if doubles_its_last_letter(word) {
    word + last
  } else if word.ends_with("ic") {
    "{word}k"
  } else {
    "{word}"
  }

  keeps_e = word.ends_with("ee") or word.ends_with("ye") or word.ends_with("oe") or word == "singe"
  [
    with_s(word),
    if keeps_e { "{word}ing" } else { "{base}ing" },
    "{base}ed",
    "{base}er",
    "{base}est",
  ]
}

test "every form is a headword with an ending, spelled as English spells it" {
  var well_spelled = Set<Text>()
  for headword in headwords {
    for form in forms_of(headword) { well_spelled.add(form) }
  }

  expect words_in(form_file).filter(form => not well_spelled.has(form)) == []
}

// These were thought of by subject and not by the alphabet, so they owe nothing to the word files.
const everyday_words = """
  daughter grandson relative marriage newborn teenager neighbor stranger twins fiance nieces
  shoulder backache skeleton eyebrows abdomen muscles tonsils thighs dandruff sneezing pregnant
  hospital medicine surgery pharmacy allergic diabetes fracture infected symptoms recovery checkup
  dinosaur antelope kangaroo mosquito pheasant starfish lobsters reptiles aquarium predator species
  broccoli cucumber lemonade macaroni zucchini cinnamon mandarin pancakes scramble marinade dumpling
  bedrooms basement corridor curtains mattress cushions bookend laundry plumbing radiator elevator
  trousers sweaters sneakers slippers earrings overalls bikini swimsuit raincoat jewelry buttoned
  homework alphabet sentence spelling equation fraction geometry graduate semester tutorial academic
  computer internet download password keyboard database browser offline username printers uploaded
  business customer employee employer contract deadline discount purchase salaries mortgage currency
  police attorney criminal evidence innocent prisoner burglary suspects arrested verdicts custody
  election minister politics republic campaign congress majority governor national citizens official
  vacation airplane luggage terminal passport souvenir tourists sightsee distance commuter traveled
  football baseball champion marathon swimming athletic stadium referees defender exercise practice
  musician clarinet trombone concerts audience symphony melodies rehearse festival composer sculptor
  princess sorcerer dungeons treasure mermaids monsters enchant fairies kingdoms wizardry villains
  mountain volcanic glaciers blizzard humidity tropical moisture twilight universe asteroid meteors
  remember consider describe discover continue complete increase organize announce surround struggle
  advance discuss respond imagined borrowed promised wondered finished answered prepared betrayed
  standard ordinary possible probable positive negative specific separate familiar original terrible
  friendly generous cheerful grateful peaceful pleasant powerful colorful romantic gorgeous adorable
  actually directly entirely normally possibly probably recently suddenly strongly properly politely
  funniest prettier happiest heaviest dirtier sleepier smoother youngest cleverer noisiest quietest
  tomorrow midnight calendar schedule birthday weekends holidays interval duration previous nowadays
  question argument attitude decision interest language pleasure pressure reaction solution strength
  """

test "everyday words of every subject are listed" {
  expect words_in(everyday_words).filter(word => not is_listed(word)) == []
}

test "everyday plurals and endings are listed" {
  endings = "potatoes commas threes twelves energies furies famines usages dismays dismayed"
  expect words_in(endings).filter(word => not is_listed(word)) == []
}

// The headwords that take no regular S in everyday use, such as ALOUD and GOSH.
const without_s: Str = embed "words/without_s.txt"

// Those that take an S but aren't regular verbs, such as COMMA and SWIM.
const without_ed: Str = embed "words/without_ed.txt"

test "every headword has its S, ED and ING where they fit, unless it's known not to take them" {
  (no_s, no_ed) = (Set.of(words_in(without_s)), Set.of(words_in(without_ed)))
  var missing = List<Text>()
  for headword in headwords {
    if no_s.has(headword) { continue }
    endings: List<Text> = if no_ed.has(headword) { ["s"] } else { ["s", "ed", "ing"] }
    wanted = forms_of(headword).filter(form => endings.any(ending => form.ends_with(ending)))
    missing.extend(wanted.filter(form => form.size <= longest_word and not is_listed(form)))
  }

  expect (missing.size, missing) == (0, [])
}

test "a verb that has its ED has its S and ING too, if they fit a leg" {
  var sources = Map<Text, List<Text>>()
  for headword in headwords {
    for form in forms_of(headword) { sources.get_or_insert(form, []).push(headword) }
  }

  var missing = List<Text>()
  for past in words_in(form_file).filter(form => form.ends_with("ed")) {
    // BATHED doesn't say whether it's BATH or BATHE that's the verb.
    [verb] = sources[past] else continue
    wanted = forms_of(verb).filter(form => form.ends_with("s") or form.ends_with("ing"))
    missing.extend(wanted.filter(form => form.size <= longest_word and not is_listed(form)))
  }

  expect missing == []
}

test "an adjective that has its EST has its ER too" {
  stems = words_in(form_file).filter_map(form => form.strip_suffix("est").map(stem => "{stem}"))
  expect stems.filter(stem => not is_listed("{stem}er")) == []
}
