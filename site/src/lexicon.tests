test "every word is made of a to z, and none is too long for a leg" {
  for word in words {
    expect 1 <= word.size <= longest_word
    expect word.bytes.all(letter => letter is 'a'..='z')
  }
}

test "no word is in the files twice" {
  expect words.size == words_in(headword_file).size + words_in(form_file).size
}

expect is_listed("elephant") and is_headword("elephant")
expect is_listed("trunks") and not is_headword("trunks")
expect not is_listed("") and not is_listed("eleph")
