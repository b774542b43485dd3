import test_tabs { css, open_tab, wait }
import ./testing/tabs {
  cupcake_link, lower_texts, marked, offered, offers, open_touch_screen, pencil_link, slid_words,
  tab_with_pieces,
}

with test_tabs

test "each suggestion shows the word that it makes in each pose" {
  tab = open_tab("/")
  tab.click("Top 2")
  expect offers(tab) == ["tom tomato tomcat"]
  expect tab.has_text(css(".suggestions h3"), "top 2") and tab.is_visible("1 found")
  tab.click("Top 1")
  expect offers(tab).has("wild wildcat wild")
    and not offers(tab).any(row => row.starts_with("tom "))
}

test "the heading counts the suggestions, or says that there are more than it lists" {
  tab = open_tab(cupcake_link)
  tab.focus("Foot 2")
  expect lower_texts(tab, ".suggestions h3") == ["pieces that fit foot 2 16 found"]
  expect offered(tab).join(" ")
    == "room rooms house spoon time bag cup pot ring sing red bags cakes cups pots times"
  tab.click("Start afresh")
  expect lower_texts(tab, ".suggestions h3")
    == ["pieces that fit top 1 the first 60, type for others"]
  expect offered(tab).size == 60
}

test "a click on a suggestion puts it in the elephant" {
  tab = open_tab("/")
  tab.click("Top 1")
  tab.click(css(".offered", text: "wild"))
  expect marked(tab, ".slid.good") == ["wild", "tomcat", "potato", "better", "ray"]
  expect tab.is_enabled("Slide")
}

test "the page says so when nothing fits" {
  tab = open_tab("/")
  expect tab.count(css(".nothing")) == 0
  tab.type("Top 1", "xq")
  tab.click("Foot 1")
  expect offers(tab).is_empty() and tab.count(css(".nothing")) == 1
}

test "a suggestion shows half a word where its partner is still blank" {
  tab = open_tab("/")
  tab.type("Top 2", "")
  tab.click("Foot 1")
  expect offers(tab)[0] == "cat copycat …cat"
}

// README.md gives this as one of the page's limits.
test "a suggestion that meets both partners may still leave nothing for another piece" {
  tab = open_tab(cupcake_link)
  for (field, piece) in [("Foot 1", "pot"), ("Top 2", ""), ("Foot 2", "blot"), ("Top 1", "")] {
    tab.type(field, piece)
  }

  tab.click(css(".offered", text: "ink"))
  expect tab.has_text(css(".suggestions h3"), "top 2") and offers(tab).is_empty()
}

test "QUESTION and LATE make a trick, and its L is suggested" {
  tab = tab_with_pieces("quest", "ion", "l", "ate")
  expect marked(tab, ".standing.good") == ["question", "late"]
  expect slid_words(tab) == "quest · lion · ate"
  tab.type("Top 2", "")
  expect offered(tab).has("l")
}

test "PORT is suggested beside ONLINE and AIR, and finishes her" {
  tab = tab_with_pieces("on", "line", "air", "")
  expect marked(tab, ".standing.good") == ["online"]
  tab.click(css(".offered", text: "port"))
  expect slid_words(tab) == "on · airline · port"
}

// Like a tap on the stage, this sends the focus to a field that may be out of sight.
test "a tap on a suggestion takes just that piece, though the page jumps to the next blank" {
  tab = open_touch_screen(844, 390)
  tab.visit(pencil_link)
  for field in ["Top 1", "Foot 6"] { tab.type(field, "") }
  offer = css(".offered", text: "art")
  tab.finger_down(offer, 10.0, 10.0)
  expect tab.bounding_box("Top 1").y < 0.0
  wait(100ms)
  tab.finger_up()
  wait(400ms)
  expect marked(tab, ".standing") == ["…cil", "counter", "planet", "portal", "moose", "chart"]
  expect tab.is_focused("Top 1") and tab.value("Your words") == ""
}
