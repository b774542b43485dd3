import test_tabs { css, open_tab, wait }
import ./testing/tabs { cupcake_link, marked, wildcat_link }

with test_tabs

test "a copied link opens the same elephant for someone else" {
  tab = open_tab("/")
  tab.type("Top 1", "")
  expect tab.is_disabled("Copy a link")
  tab.type("Top 1", "wild")
  tab.click("Copy a link")
  link = tab.copied() else ""
  expect link.starts_with("http") and link.ends_with(wildcat_link)

  friend = open_tab("/?{link.cut('?').1 else ""}", browser: "friend")
  expect marked(friend, ".standing") == ["wildcat", "tomato", "potter", "betray"]
}

test "a link's elephant can be changed, and doesn't come back at a reload" {
  tab = open_tab(cupcake_link)
  tab.type("Foot 2", "pot")
  tab.reload()
  expect marked(tab, ".standing") == ["cupcake", "teapot"]
}

test "Undo brings back the draft that a link replaced" {
  tab = open_tab("/")
  tab.type("Top 1", "mine")
  tab.visit(cupcake_link)
  expect tab.value("Top 1") == "cup"
  tab.click("Undo")
  expect tab.value("Top 1") == "mine"
}

test "a link that's damaged or breaks a rule changes nothing" {
  tab = open_tab("/?trick={each("cup-cake.tea-leg", "cup-ca", "")}")
  expect tab.has_text(css(".toast"), "doesn't have a working elephant")
  expect tab.value("Top 1") == "copy"
}

test "a friend's link, opened in a new tab and closed again, leaves the player's draft alone" {
  tab = open_tab("/")
  tab.type("Top 1", "mine")
  visit = open_tab(cupcake_link)
  expect visit.value("Top 1") == "cup"
  visit.close()
  wait(1s)
  expect tab.value("Top 1") == "mine" and tab.is_enabled("Undo")
  tab.reload()
  expect tab.value("Top 1") == "mine"
}

test "a link's elephant outlasts a reload and another tab's typing, and Undo gives the newest draft" {
  tab = open_tab("/")
  tab.type("Top 1", "mine")
  visit = open_tab(cupcake_link)
  visit.reload()
  tab.type("Top 1", "newer")
  wait(1s)
  expect visit.value("Top 1") == "cup"
  visit.click("Undo")
  visit.reload()
  expect (tab.value("Top 1"), visit.value("Top 1")) == ("newer", "newer")
}

test "changing a link's elephant makes her the draft, and Undo saves the old one again" {
  tab = open_tab("/")
  tab.type("Top 1", "mine")
  visit = open_tab(cupcake_link)
  visit.type("Foot 2", "pot")
  wait(1s)
  expect marked(tab, ".standing") == ["cupcake", "teapot"]
  visit.click("Undo")
  wait(1s)
  expect (tab.value("Top 1"), visit.value("Foot 2")) == ("mine", "room")
}

test "a link to the player's own draft keeps its elephant when another tab goes on" {
  first = open_tab("/")
  first.type("Top 1", "wild")
  (second, third) = (open_tab(wildcat_link), open_tab("/"))
  first.type("Top 1", "mine")
  wait(1s)
  expect (second.value("Top 1"), second.address()) == ("wild", wildcat_link)
  expect third.value("Top 1") == "mine"
  first.click("Start afresh")
  wait(1s)
  expect (second.value("Top 1"), second.address()) == ("wild", wildcat_link)
  second.reload()
  expect second.value("Top 1") == "wild"
  second.click("Undo")
  expect marked(second, ".open").size == 9 and second.address() == "/"
}
