import random
import test_tabs { BrowserTab, css, open_tab, wait }
import ./testing/samples { one_of }
import ./testing/tabs { Source, marked, open_from, tab_with_draft }

with test_tabs

test "a half-made elephant is still there after a reload" {
  tab = open_tab("/")
  tab.click("One leg fewer")
  tab.type("Top 2", "")
  tab.reload()
  expect marked(tab, ".standing") == ["copycat", "…ato", "potter"]
}

test "two tabs share the draft, and Undo in one doesn't erase the other's work" {
  (first, second) = (open_tab("/"), open_tab("/"))
  first.type("Top 1", "wild")
  second.click("Foot 4")
  first.click("One leg fewer")
  second.type("Foot 3", "ion")
  wait(1s)
  expect marked(first, ".standing") == ["wildcat", "tomato", "potion"]
  expect first.is_disabled("Undo")
}

test "a saved draft that can't be read gives a blank elephant" {
  tab = open_tab("/")
  tab.store(:local, "draft", "\"nonsense\"")
  tab.reload()
  expect marked(tab, ".open").size == 9
}

test "an elephant can still be made when the browser won't save it" {
  tab = open_tab("/")
  tab.set_storage_full(true)
  tab.type("Top 1", "wild")
  tab.type("Top 2", "")
  expect marked(tab, ".standing") == ["wildcat", "…ato", "potter", "betray"]
}

// Each of these is a way to look at an elephant without changing a piece of her.
type Look = link | example | kept | keep | slide | enter | undo | redo | reload

fn look(tab: BrowserTab, way: Look) {
  match way {
    :link => tab.visit("/?trick=cup-cake.tea-pot")
    :example => tab.click(css(".shelf:not(.own) li:nth-child(2) .poster"))
    :kept => tab.click("Open wildcat, tomato, potter, betray")
    :keep => click_if_enabled(tab, css(".sharing button:first-child"))
    :slide => click_if_enabled(tab, "Slide")
    :enter => if tab.is_enabled("Slide") { tab.press_in("Top 1", "enter") }
    :undo => click_if_enabled(tab, "Undo")
    :redo => click_if_enabled(tab, "Redo")
    :reload => tab.reload()
  }
}

fn click_if_enabled(tab: BrowserTab, target: Str) {
  if tab.is_enabled(target) { tab.click(target) }
}

test "however other elephants are looked at, the player's draft is still there" {
  set_time_limit(120s)
  tab = open_tab("/")
  tab.type("Top 1", "wild")
  tab.click("Keep her")
  tab.type("Top 1", "mine")
  other = open_tab("/")
  var rng = random.new(each(1..=3))
  for _ in 0..30 {
    look(other, one_of(Look.all, edit rng))
    wait(100ms)
    expect marked(tab, ".standing") == ["minecat", "tomato", "potter", "betray"]
  }
}

test "an elephant that's been opened stays in her tab, whatever the draft was and becomes" {
  set_time_limit(120s)
  source = each(Source.link, Source.circus, Source.own_herd, Source.search)
  her = if source == :circus { "cup-cake.tea-room" } else { "love-d.ba-you" }
  tab = tab_with_draft(each(her, "mine-cat.tom-"))
  open_from(tab, source)
  (words, address) = (marked(tab, ".standing"), tab.address())
  for code in ["-.-", her, "new-er.-"] {
    tab.store(:local, "draft", "\"{code}\"")
    wait(1s)
    expect (marked(tab, ".standing"), tab.address()) == (words, address)
  }

  tab.click("Undo")
  expect marked(tab, ".standing") == ["newer", "……"]
}
