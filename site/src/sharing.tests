import test_tabs { css, open_tab }
import ./testing/tabs { cupcake_link, marked, slid_words, wildcat_link }

with test_tabs

test "a copied link opens the same elephant for someone else" {
  tab = open_tab("/")
  tab.type("Top 1", "")
  expect tab.is_disabled("Copy a link")
  tab.type("Top 1", "wild")
  tab.click("Copy a link")
  link = tab.copied() else ""
  expect link.starts_with("http") and link.ends_with(wildcat_link)

  friend = open_tab("/?{link.cut('?').1 else ""}", browser: "friend")
  expect marked(friend, ".standing") == ["wildcat", "tomato", "potter", "betray"]
}

test "a copied link has nothing else from the address that the page was opened at" {
  tab = open_tab("/?from=mail&trick=cup-cake.tea-room#top")
  tab.click("Copy a link")
  expect tab.copied() == "https://page.test{cupcake_link}" and tab.is_visible("Link copied.")
}

test "a link that's damaged or breaks a rule changes nothing" {
  tab = open_tab("/?trick={each("cup-cake.tea-leg", "cup-ca", "")}")
  expect tab.has_text(css(".toast"), "doesn't have a working elephant")
  expect tab.value("Top 1") == "copy"
}

test "a link opens an elephant on SHOULDER and HAND" {
  tab = open_tab("/?trick=should-er.h-and")
  expect marked(tab, ".standing.good") == ["shoulder", "hand"]
  expect slid_words(tab) == "should · her · and"
}
