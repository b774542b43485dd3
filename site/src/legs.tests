test "sliding gives each foot to the next top, and leaves the two ends by themselves" {
  legs = [Leg { top: "cup", foot: "cake" }, Leg { top: "tea", foot: "room" }]
  expect legs.map(leg => leg.word()) == ["cupcake", "tearoom"]
  expect slide(legs).map(leg => leg.word()) == ["cup", "teacake", "room"]
}

expect piece_from("Cup") == "cup"
expect piece_from(" c-u2p é🐘") == "cup"
expect piece_from("elephantine") == "elephan"
expect piece_from("?!") == ""

test adds_to {
  "na", "naï"         => true
  "nave", "naïve"     => true
  "", "é"             => true
  "nave", "nav"       => false
  "aa", "a"           => false
  "nave", "questions" => false
}
