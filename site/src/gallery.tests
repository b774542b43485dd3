import test_tabs { css, open_tab, wait }
import ./testing/pictures { legs_on_screen, uneven_tricks }
import ./testing/tabs { kept_names, marked, slid_words, tab_with_pieces }

with test_tabs

const sample_name = "copycat · tomato · potter · betray"

test "all eight examples keep the rules, and a click puts one on the stage" {
  tab = open_tab("/")
  expect tab.count(css(".poster")) == 8
  tab.click("Open slumber, bargain, remark")
  expect marked(tab, ".slid.good") == ["slum", "barber", "regain", "mark"]
  tab.click("Undo")
  expect tab.value("Top 1") == "copy"
}

test "only a finished elephant can be kept, and only once" {
  tab = open_tab("/")
  expect kept_names(tab).is_empty()
  tab.click("Keep her")
  expect tab.is_disabled("In your herd")
  tab.type("Top 1", "wil")
  expect tab.is_disabled("Keep her")
  tab.type("Top 1", "wild")
  tab.click("Keep her")
  tab.reload()
  expect kept_names(tab) == ["wildcat · tomato · potter · betray", sample_name]
}

test "a released elephant can be brought back, and isn't doubled if she was kept again" {
  tab = open_tab("/")
  tab.click("Keep her")
  tab.click("Release copycat, tomato, potter, betray")
  expect kept_names(tab).is_empty()
  if each(false, true) { tab.click("Keep her") }
  tab.click("Bring her back")
  expect kept_names(tab) == [sample_name]
}

test "two tabs add to the same herd" {
  (first, second) = (open_tab("/"), open_tab("/"))
  first.click("Keep her")
  second.click("Open cupcake, tearoom")
  second.click("Keep her")
  wait(1s)
  expect kept_names(first) == ["cupcake · tearoom", sample_name]
}

test "a saved elephant that breaks the rules isn't shown" {
  tab = open_tab("/")
  tab.store(:local, "herd", `{"codes": ["cup-cake.tea-leg", "cup-cake.tea-pot", "?"]}`)
  tab.reload()
  expect kept_names(tab) == ["cupcake · teapot"]
}

test "a kept elephant reads as she did on the stage, and slides under the pointer" {
  set_time_limit(120s)
  trick = uneven_tricks[each(0..5)]
  tab = open_tab(trick.link())
  tab.click("Keep her")
  tab.click("Start afresh")
  tab.reload()
  expect legs_on_screen(tab, ".own .picture") == trick.standing
  tab.hover(css(".own .poster"))
  wait(1s)
  expect legs_on_screen(tab, ".own .picture") == trick.slid
}

test "an elephant on BETRAYED and PAIR is still in the herd after a reload" {
  tab = tab_with_pieces("bet", "rayed", "p", "air")
  expect marked(tab, ".standing.good") == ["betrayed", "pair"]
  expect slid_words(tab) == "bet · prayed · air"
  tab.click("Keep her")
  tab.reload()
  expect kept_names(tab) == ["betrayed · pair"]
}
