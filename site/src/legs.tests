test "sliding gives each foot to the next top, and leaves the two ends by themselves" {
  legs = [Leg { top: "cup", foot: "cake" }, Leg { top: "tea", foot: "room" }]
  expect legs.map(leg => leg.word()) == ["cupcake", "tearoom"]
  expect slide(legs).map(leg => leg.word()) == ["cup", "teacake", "room"]
}
