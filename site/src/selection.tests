import test_tabs { css, open_tab }
import ./testing/tabs { offers }

with test_tabs

test "typing narrows the choice, and Enter takes it and moves to the next blank" {
  tab = open_tab("/")
  tab.type("Top 1", "")
  tab.type("Top 2", "")
  tab.type("Top 1", "b")
  expect offers(tab)[0].starts_with("bob ")
  tab.type("Top 1", "wi")
  tab.press("enter")
  expect tab.value("Top 1") == "wild" and tab.is_focused("Top 2")
  tab.press("enter")
  expect tab.value("Top 2") == "tom" and tab.is_focused("Top 2")
}

test "Enter keeps a piece that fits, though a longer one would be livelier" {
  tab = open_tab("/")
  tab.type("Top 4", "")
  tab.type("Foot 4", "")
  tab.type("Top 4", "la")
  tab.press("enter")
  expect tab.value("Top 4") == "la" and tab.is_focused("Foot 4")
}

test "a stray Enter doesn't replace a piece that fits" {
  tab = open_tab("/")
  tab.type("Top 1", "bob")
  tab.press("enter")
  tab.press("enter")
  expect tab.value("Top 1") == "bob"
  tab.click("Foot 2")
  tab.press_in("Top 1", "enter")
  expect tab.value("Top 1") == "bob"
  tab.press("down")
  tab.press("enter")
  tab.press("enter")
  expect tab.value("Top 1") == "copy"
}

test "the list keeps its order while one suggestion after another is tried" {
  tab = open_tab("/")
  tab.click("Top 1")
  tab.click(css(".offered", text: "bob"))
  expect offers(tab)
    == ["copy copycat copy", "pole polecat pole", "wild wildcat wild", "bob bobcat bob"]
  tab.press("enter")
  expect tab.value("Top 1") == "bob"
}

test "a stray Enter doesn't take back a pick, on coming back to its field" {
  tab = open_tab("/")
  tab.click("Top 1")
  tab.click(css(".offered", text: "bob"))
  tab.click("Slide")
  tab.press_in("Top 1", "enter")
  expect tab.value("Top 1") == "bob"
}

type Edit = typed | clicked | arrowed

test "however a field was changed and left, coming back to it starts afresh" {
  set_time_limit(120s)
  tab = open_tab("/")
  tab.focus("Top 1")
  match each(Edit.typed, Edit.clicked, Edit.arrowed) {
    :typed => tab.type("Top 1", "wild")
    :clicked => tab.click(css(".offered", text: "wild"))
    :arrowed => for key in ["down", "down", "enter"] { tab.press(key) }
  }

  tab.focus(each("Slide", "Keep her", "Foot 1"))
  tab.press_in("Top 1", "enter")
  expect tab.value("Top 1") == "wild"

  // Whatever is typed on another visit is a step of its own.
  tab.type("Top 1", "bob")
  tab.focus("Slide")
  tab.type("Top 1", "w")
  tab.click("Undo")
  expect tab.value("Top 1") == "bob"
}
