import test_tabs { open_tab, wait }
import ./helpers { marked }

with test_tabs

test "a half-made elephant is still there after a reload" {
  tab = open_tab("/")
  tab.click("One leg fewer")
  tab.type("Top 2", "")
  tab.reload()
  expect marked(tab, ".standing") == ["copycat", "…ato", "potter"]
}

test "two tabs share the draft, and Undo in one doesn't erase the other's work" {
  (first, second) = (open_tab("/"), open_tab("/"))
  first.type("Top 1", "wild")
  second.click("Foot 4")
  first.click("One leg fewer")
  second.type("Foot 3", "ion")
  wait(1s)
  expect marked(first, ".standing") == ["wildcat", "tomato", "potion"]
  expect first.is_disabled("Undo")
}

test "a saved draft that can't be read gives a blank elephant" {
  tab = open_tab("/")
  tab.store(:local, "draft", "\"nonsense\"")
  tab.reload()
  expect marked(tab, ".open").size == 9
}

test "an elephant can still be made when the browser won't save it" {
  tab = open_tab("/")
  tab.set_storage_full(true)
  tab.type("Top 1", "wild")
  tab.type("Top 2", "")
  expect marked(tab, ".standing") == ["wildcat", "…ato", "potter", "betray"]
}
