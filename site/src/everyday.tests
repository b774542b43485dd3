// A player's own words have to count in every part of the page.
import test_tabs { BrowserTab, css, open_tab }
import ./testing/tabs { cupcake_link, kept_names, lower_texts, marked }

with test_tabs

// Opens the page on two legs, and types these pieces from tail to head.
fn typed(first_top: Str, first_foot: Str, second_top: Str, second_foot: Str) -> BrowserTab {
  tab = open_tab(cupcake_link)
  tab.type("Top 1", first_top)
  tab.type("Foot 1", first_foot)
  tab.type("Top 2", second_top)
  tab.type("Foot 2", second_foot)
  tab
}

// Slides her, and reads the caption that's then lit.
fn slid_words(tab: BrowserTab) -> Text {
  tab.click("Slide")
  lower_texts(tab, ".words.slid.current")[0]
}

fn offered(tab: BrowserTab) -> List<Text> { lower_texts(tab, ".offered") }

test "QUESTION and LATE make a trick, and its L is suggested" {
  tab = typed("quest", "ion", "l", "ate")
  expect marked(tab, ".standing.good") == ["question", "late"]
  expect slid_words(tab) == "quest · lion · ate"
  tab.type("Top 2", "")
  expect offered(tab).has("l")
}

test "a link opens an elephant on SHOULDER and HAND" {
  tab = open_tab("/?trick=should-er.h-and")
  expect marked(tab, ".standing.good") == ["shoulder", "hand"]
  expect slid_words(tab) == "should · her · and"
}

test "an elephant on BETRAYED and PAIR is still in the herd after a reload" {
  tab = typed("bet", "rayed", "p", "air")
  expect marked(tab, ".standing.good") == ["betrayed", "pair"]
  expect slid_words(tab) == "bet · prayed · air"
  tab.click("Keep her")
  tab.reload()
  expect kept_names(tab) == ["betrayed · pair"]
}

test "NOTICE and POLLED slide to POLICE" {
  tab = typed("not", "ice", "pol", "led")
  expect marked(tab, ".slid.good") == ["not", "police", "led"]
  expect slid_words(tab) == "not · police · led"
}

test "PORT is suggested beside ONLINE and AIR, and finishes her" {
  tab = typed("on", "line", "air", "")
  expect marked(tab, ".standing.good") == ["online"]
  tab.click(css(".offered", text: "port"))
  expect slid_words(tab) == "on · airline · port"
}

test "Finish it keeps the pieces of QUESTION" {
  tab = typed("quest", "ion", "", "")
  tab.click("Finish it")
  expect marked(tab, ".standing.good")[0] == "question" and tab.is_enabled("Slide")
}

test "a misspelling or a name is still marked as not listed" {
  (top, foot) =
    each(("quest", "ian"), ("un", "ziped"), ("par", "is"), ("potato", "s"), ("energy", "s"))
  tab = typed(top, foot, "", "")
  expect marked(tab, ".standing.unlisted") == [top + foot]
  expect tab.has_text(css("#word-standing-0"), "not listed")
}

test "a plural or a verb's ending makes a trick" {
  set_time_limit(120s)
  (pieces, slid) = each(
    (["potato", "es", "y", "am"], "potato · yes · am"),
    (["comma", "s", "a", "go"], "comma · as · go"),
    (["three", "s", "a", "go"], "three · as · go"),
    (["dismay", "ed", "b", "at"], "dismay · bed · at"),
  )
  tab = typed(pieces[0], pieces[1], pieces[2], pieces[3])
  expect marked(tab, ".unlisted") == []
  expect slid_words(tab) == slid
}

test "Your words takes ENERGIES" {
  tab = open_tab("/")
  tab.type("Your words", "energies")
  tab.press("enter")
  expect tab.has_text(css(".report"), "ENERGIES") and not tab.has_text(css(".report"), "not listed")
}
