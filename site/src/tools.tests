import test_tabs { BrowserTab, css, open_tab }
import ./testing/tabs { leg_count, marked, tab_with_pieces }

with test_tabs

const sample_words: List<Text> = ["copycat", "tomato", "potter", "betray"]

fn standing(tab: BrowserTab) -> List<Text> { marked(tab, ".standing") }

test "taking the first suggestion each time builds a whole elephant" {
  tab = open_tab("/")
  tab.click("Start afresh")
  expect marked(tab, ".open").size == 9 and tab.is_disabled("Slide")
  tab.type("Top 1", "car")
  for _ in 0..8 { tab.press("enter") }
  expect tab.value("Top 1") == "car"
  expect marked(tab, ".good").size == 9 and tab.is_enabled("Slide")
}

test "Finish it fills the blanks and keeps what was chosen" {
  tab = open_tab("/")
  expect tab.is_disabled("Finish it")
  tab.click("Start afresh")
  tab.type("Top 2", "trum")
  tab.click("Finish it")
  expect tab.value("Top 2") == "trum" and tab.is_enabled("Slide")
  expect tab.count(css(".toast")) == 0
}

test "Finish it says when it had to replace a piece" {
  tab = open_tab("/")
  tab.type("Foot 2", "xq")
  tab.click("Finish it")
  expect standing(tab) == sample_words
  expect tab.has_text(css(".toast"), "Finished, by replacing 1 of your pieces.")
}

test "the count that Finish it reports is of the fields that it changed, and not of the blanks" {
  tab = open_tab("/")
  typed = [
    ("Top 1", "xq"), ("Foot 1", "cat"), ("Top 2", ""), ("Foot 2", "ato"), ("Top 3", "pot"),
    ("Foot 3", "xq"), ("Top 4", "bet"), ("Foot 4", "xq"),
  ]
  for (field, piece) in typed { tab.type(field, piece) }
  tab.click("Finish it")
  var changed = List<Text>()
  for (field, piece) in typed {
    if tab.value(field) != piece { changed.push(field) }
  }

  expect changed == ["Top 1", "Top 2", "Foot 3", "Foot 4"] and standing(tab).size == 4
  expect tab.has_text(css(".toast"), "Finished, by replacing 3 of your pieces.")
}

test "Surprise me makes a new elephant of the same size each time" {
  tab = open_tab("/")
  tab.click("One leg fewer")
  tab.click("Surprise me")
  first = standing(tab)
  tab.click("Surprise me")
  expect first.size == 3 and standing(tab) != first
  tab.click("Slide")
  expect leg_count(tab) == "4 legs"
}

test "there can be from two legs to six, and the selected one can be taken away" {
  tab = open_tab("/")
  tab.click("One leg more")
  expect standing(tab) == sample_words + ["……"]
  expect tab.has_text(css(".suggestions h3"), "top 5")
  tab.click("One leg more")
  expect tab.is_disabled("One leg more")
  tab.click("Foot 6")
  for _ in 0..4 { tab.click("One leg fewer") }
  expect tab.is_disabled("One leg fewer") and standing(tab) == ["copycat", "tomato"]
  expect tab.has_text(css(".suggestions h3"), "foot 2")
}

test "Undo takes back one field's typing at a time, and Redo restores it" {
  tab = open_tab("/")
  expect tab.is_disabled("Undo") and tab.is_disabled("Redo")
  tab.type("Top 1", "wild")
  tab.type("Foot 4", "ween")
  tab.click("Start afresh")
  tab.click("Start afresh")
  tab.click("Undo")
  expect standing(tab) == ["wildcat", "tomato", "potter", "between"]
  tab.click("Undo")
  expect standing(tab) == ["wildcat", "tomato", "potter", "betray"]
  tab.click("Undo")
  expect standing(tab) == sample_words and tab.is_disabled("Undo")
  tab.click("Redo")
  expect tab.value("Top 1") == "wild"

  // Typing after an undo is a new step, even in the same field.
  tab.type("Top 1", "bob")
  expect tab.is_disabled("Redo")
  tab.click("Undo")
  expect tab.value("Top 1") == "wild"
}

test "Finish it keeps the pieces of QUESTION" {
  tab = tab_with_pieces("quest", "ion", "", "")
  tab.click("Finish it")
  expect marked(tab, ".standing.good")[0] == "question" and tab.is_enabled("Slide")
}
