import random
import test_tabs { BrowserTab, css, open_tab, wait }
import ./testing/samples { one_of }
import ./testing/tabs {
  Source, cupcake_link, is_warned, marked, open_from, slid_words, slumber_link, tab_with_draft,
  wildcat_link,
}

with test_tabs

test "a half-made elephant is still there after a reload" {
  tab = open_tab("/")
  tab.click("One leg fewer")
  tab.type("Top 2", "")
  tab.reload()
  expect marked(tab, ".standing") == ["copycat", "…ato", "potter"]
}

test "a saved draft that can't be read gives a blank elephant" {
  tab = open_tab("/")
  tab.store(:local, "draft", "\"nonsense\"")
  tab.reload()
  expect marked(tab, ".open").size == 9
}

test "an elephant can still be made when the browser won't save it" {
  tab = open_tab("/")
  tab.set_storage_full(true)
  tab.type("Top 1", "wild")
  tab.type("Top 2", "")
  expect marked(tab, ".standing") == ["wildcat", "…ato", "potter", "betray"]
}

// Guests, who stand in front of the draft until they're changed or sent away.

test "Undo sends a link's elephant away, and shows the draft that was behind her" {
  tab = open_tab("/")
  tab.type("Top 1", "mine")
  tab.visit(cupcake_link)
  expect tab.value("Top 1") == "cup"
  tab.click("Undo")
  expect tab.value("Top 1") == "mine"
}

test "a link's elephant can be changed, and doesn't come back at a reload" {
  tab = open_tab(cupcake_link)
  tab.type("Foot 2", "pot")
  tab.reload()
  expect marked(tab, ".standing") == ["cupcake", "teapot"]
}

test "a guest that loses a leg becomes the draft, and Undo and Redo go back and forth over that" {
  tab = open_tab("/")
  tab.type("Top 1", "mine")
  tab.visit(slumber_link)
  tab.click("One leg fewer")
  expect tab.stored(:local, "draft") == `"slum-ber.bar-gain"`
  expect slid_words(tab) == "slum · barber · gain"
  expect not is_warned(tab) and tab.address() == "/"

  tab.click("Undo")
  expect marked(tab, ".standing") == ["slumber", "bargain", "remark"] and is_warned(tab)
  expect tab.stored(:local, "draft") == `"mine-cat.tom-ato.pot-ter.bet-ray"`
  tab.click("Undo")
  expect marked(tab, ".standing") == ["minecat", "tomato", "potter", "betray"]
  expect tab.is_disabled("Undo")
  tab.click("Redo")
  expect marked(tab, ".standing") == ["slumber", "bargain", "remark"] and is_warned(tab)
}

test "opening the elephant that's on the stage already isn't a step for Undo, and saves nothing" {
  tab = open_tab("/")
  tab.click("Open copycat, tomato, potter, betray")
  expect tab.is_disabled("Undo") and tab.stored_keys(:local) == []
  for _ in 0..2 { tab.click("Open cupcake, tearoom") }
  expect marked(tab, ".standing") == ["cupcake", "tearoom"]
  tab.click("Undo")
  expect marked(tab, ".standing") == ["copycat", "tomato", "potter", "betray"]
  expect tab.is_disabled("Undo")
}

test "the page warns of the draft that's behind an elephant, until she's changed or sent away" {
  tab = open_tab("/")
  tab.type("Top 1", "mine")
  expect not is_warned(tab)
  tab.visit(cupcake_link)
  expect is_warned(tab)
  tab.type("Top 1", "cupx")
  expect not is_warned(tab)
  tab.click("Undo")
  expect tab.value("Top 1") == "cup" and is_warned(tab)
  tab.click("Undo")
  expect tab.value("Top 1") == "mine" and not is_warned(tab)
  tab.click("Open slumber, bargain, remark")
  expect is_warned(tab)
}

test "wherever she's from, the warning shows just when there's a draft to lose" {
  set_time_limit(120s)
  source = each(Source.link, Source.circus, Source.own_herd, Source.search)
  her = if source == :circus { "cup-cake.tea-room" } else { "love-d.ba-you" }
  (code, can_be_lost) = each(
    (her, false),
    ("-.-", false),
    ("-.-.-.-.-.-", false),
    ("copy-cat.tom-ato.pot-ter.bet-ray", false),
    ("-.-a", true),
    ("{her}.-", true),
    ("copy-cat.tom-ato.pot-ter", true),
    ("slum-ber.bar-gain.re-mark", true),
  )
  tab = tab_with_draft(code)
  open_from(tab, source)
  expect is_warned(tab) == can_be_lost
}

test "there's no warning in a fresh browser, or after Start afresh" {
  tab = open_tab("/")
  if each(false, true) { tab.click("Start afresh") }
  tab.visit(cupcake_link)
  expect tab.value("Top 1") == "cup" and not is_warned(tab)
}

// Second tabs, which share the draft, and each have their own guest and their own Undo.

test "two tabs share the draft, and Undo in one doesn't erase the other's work" {
  (first, second) = (open_tab("/"), open_tab("/"))
  first.type("Top 1", "wild")
  second.click("Foot 4")
  first.click("One leg fewer")
  second.type("Foot 3", "ion")
  wait(1s)
  expect marked(first, ".standing") == ["wildcat", "tomato", "potion"]
  expect first.is_disabled("Undo")
}

test "a friend's link, opened in a new tab and closed again, leaves the player's draft alone" {
  tab = open_tab("/")
  tab.type("Top 1", "mine")
  visit = open_tab(cupcake_link)
  expect visit.value("Top 1") == "cup"
  visit.close()
  wait(1s)
  expect tab.value("Top 1") == "mine" and tab.is_enabled("Undo")
  tab.reload()
  expect tab.value("Top 1") == "mine"
}

test "a link's elephant outlasts a reload and another tab's typing, and Undo gives the newest draft" {
  tab = open_tab("/")
  tab.type("Top 1", "mine")
  visit = open_tab(cupcake_link)
  visit.reload()
  tab.type("Top 1", "newer")
  wait(1s)
  expect visit.value("Top 1") == "cup"
  visit.click("Undo")
  visit.reload()
  expect (tab.value("Top 1"), visit.value("Top 1")) == ("newer", "newer")
}

test "changing a link's elephant makes her the draft, and Undo saves the old one again" {
  tab = open_tab("/")
  tab.type("Top 1", "mine")
  visit = open_tab(cupcake_link)
  visit.type("Foot 2", "pot")
  wait(1s)
  expect marked(tab, ".standing") == ["cupcake", "teapot"]
  visit.click("Undo")
  wait(1s)
  expect (tab.value("Top 1"), visit.value("Foot 2")) == ("mine", "room")
}

test "a link to the player's own draft keeps its elephant when another tab goes on" {
  first = open_tab("/")
  first.type("Top 1", "wild")
  (second, third) = (open_tab(wildcat_link), open_tab("/"))
  first.type("Top 1", "mine")
  wait(1s)
  expect (second.value("Top 1"), second.address()) == ("wild", wildcat_link)
  expect third.value("Top 1") == "mine"
  first.click("Start afresh")
  wait(1s)
  expect (second.value("Top 1"), second.address()) == ("wild", wildcat_link)
  second.reload()
  expect second.value("Top 1") == "wild"
  second.click("Undo")
  expect marked(second, ".open").size == 9 and second.address() == "/"
}

test "an elephant that's been opened stays in her tab, whatever the draft was and becomes" {
  set_time_limit(120s)
  source = each(Source.link, Source.circus, Source.own_herd, Source.search)
  her = if source == :circus { "cup-cake.tea-room" } else { "love-d.ba-you" }
  tab = tab_with_draft(each(her, "mine-cat.tom-"))
  open_from(tab, source)
  (words, address) = (marked(tab, ".standing"), tab.address())
  for code in ["-.-", her, "new-er.-"] {
    tab.store(:local, "draft", "\"{code}\"")
    wait(1s)
    expect (marked(tab, ".standing"), tab.address()) == (words, address)
  }

  tab.click("Undo")
  expect marked(tab, ".standing") == ["newer", "……"]
}

test "the warning comes and goes as another tab changes the draft" {
  first = open_tab("/")
  first.type("Top 1", "wild")
  second = open_tab(wildcat_link)
  expect not is_warned(second)
  first.type("Top 1", "mine")
  wait(1s)
  expect is_warned(second) and not is_warned(first)
  first.click("Start afresh")
  wait(1s)
  expect not is_warned(second)
}

// Each of these is a way to look at an elephant without changing a piece of her.
type Look = link | example | kept | keep | slide | enter | undo | redo | reload

fn look(tab: BrowserTab, way: Look) {
  match way {
    :link => tab.visit("/?trick=cup-cake.tea-pot")
    :example => tab.click(css(".shelf:not(.own) li:nth-child(2) .poster"))
    :kept => tab.click("Open wildcat, tomato, potter, betray")
    :keep => click_if_enabled(tab, css(".sharing button:first-child"))
    :slide => click_if_enabled(tab, "Slide")
    :enter => if tab.is_enabled("Slide") { tab.press_in("Top 1", "enter") }
    :undo => click_if_enabled(tab, "Undo")
    :redo => click_if_enabled(tab, "Redo")
    :reload => tab.reload()
  }
}

fn click_if_enabled(tab: BrowserTab, target: Str) {
  if tab.is_enabled(target) { tab.click(target) }
}

test "however other elephants are looked at, the player's draft is still there" {
  set_time_limit(120s)
  tab = open_tab("/")
  tab.type("Top 1", "wild")
  tab.click("Keep her")
  tab.type("Top 1", "mine")
  other = open_tab("/")
  var rng = random.new(each(1..=3))
  for _ in 0..30 {
    look(other, one_of(Look.all, edit rng))
    wait(100ms)
    expect marked(tab, ".standing") == ["minecat", "tomato", "potter", "betray"]
  }
}
