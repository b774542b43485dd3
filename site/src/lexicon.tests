import ./testing/speller { forms_of }

test "every word is made of a to z, and none is too long for a leg" {
  for word in words {
    expect 1 <= word.size <= longest_word
    expect word.bytes.all(letter => letter is 'a'..='z')
  }
}

test "no word is in the files twice" {
  expect words.size == words_in(headword_file).size + words_in(form_file).size
}

// This is a second copy of the whole list, since players have links and herds made from its words.
const published: Str = embed "testing/words/published.txt"

test "no published word has been taken out, so every elephant that was finished still is" {
  expect words_in(published).size == 32_125
  expect words_in(published).filter(word => not is_listed(word)) == []
}

test "every listed word is among the published ones, so that a new word is guarded too" {
  guarded = Set.of(words_in(published))
  expect words.filter(word => not guarded.has(word)).size == 0
}

test "every familiar word is listed" {
  expect words_in(familiar_file).size == 16_724
  expect words_in(familiar_file).filter(word => not is_listed(word)) == []
}

expect is_listed("elephant") and is_headword("elephant")
expect is_listed("trunks") and not is_headword("trunks")
expect not is_listed("") and not is_listed("eleph")
expect is_familiar("kitten") and not is_familiar("ziggurat") and not is_familiar("eleph")

test "every form is a headword with an ending, spelled as English spells it" {
  var well_spelled = Set<Text>()
  for headword in headwords {
    for form in forms_of(headword) { well_spelled.add(form) }
  }

  expect words_in(form_file).filter(form => not well_spelled.has(form)) == []
}

// These were thought of by subject and not by the alphabet, so they owe nothing to the word files.
const everyday_words: Str = embed "testing/words/everyday.txt"

test "everyday words of every subject are listed" {
  expect words_in(everyday_words).filter(word => not is_listed(word)) == []
}

test "everyday plurals and endings are listed" {
  endings = "potatoes commas threes twelves energies furies famines usages dismays dismayed"
  expect words_in(endings).filter(word => not is_listed(word)) == []
}

// The headwords that take no regular S in everyday use, such as ALOUD and GOSH.
const without_s: Str = embed "testing/words/without_s.txt"

// Those that take an S but aren't regular verbs, such as COMMA and SWIM.
const without_ed: Str = embed "testing/words/without_ed.txt"

test "every headword has its S, ED and ING where they fit, unless it's known not to take them" {
  (no_s, no_ed) = (Set.of(words_in(without_s)), Set.of(words_in(without_ed)))
  var missing = List<Text>()
  for headword in headwords {
    if no_s.has(headword) { continue }
    endings: List<Text> = if no_ed.has(headword) { ["s"] } else { ["s", "ed", "ing"] }
    wanted = forms_of(headword).filter(form => endings.any(ending => form.ends_with(ending)))
    missing.extend(wanted.filter(form => form.size <= longest_word and not is_listed(form)))
  }

  expect (missing.size, missing) == (0, [])
}

test "a verb that has its ED has its S and ING too, if they fit a leg" {
  var sources = Map<Text, List<Text>>()
  for headword in headwords {
    for form in forms_of(headword) { sources.get_or_insert(form, []).push(headword) }
  }

  var missing = List<Text>()
  for past in words_in(form_file).filter(form => form.ends_with("ed")) {
    // BATHED doesn't say whether it's BATH or BATHE that's the verb.
    [verb] = sources[past] else continue
    wanted = forms_of(verb).filter(form => form.ends_with("s") or form.ends_with("ing"))
    missing.extend(wanted.filter(form => form.size <= longest_word and not is_listed(form)))
  }

  expect missing == []
}

test "an adjective that has its EST has its ER too" {
  stems = words_in(form_file).filter_map(form => form.strip_suffix("est").map(stem => "{stem}"))
  expect stems.filter(stem => not is_listed("{stem}er")) == []
}
