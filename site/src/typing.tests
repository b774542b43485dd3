expect piece_from("Cup") == "cup"
expect piece_from(" c-u2p é🐘") == "cup"
expect piece_from("elephantine") == "elephan"
expect piece_from("?!") == ""

test adds_to {
  "na", "naï"         => true
  "nave", "naïve"     => true
  "", "é"             => true
  "nave", "nav"       => false
  "aa", "a"           => false
  "nave", "questions" => false
}

test "a limit that was met stays while the piece is added to, and goes once it's cut back" {
  earlier = LimitsMet { alphabet: true }
  expect earlier.after_typing("na", "nav") == earlier
  expect earlier.after_typing("mammoth", "mammoths") == LimitsMet { alphabet: true, length: true }
  expect earlier.after_typing("nave", "nav") == LimitsMet {}
  expect earlier.after_typing("nave", "questions") == LimitsMet { length: true }
}
