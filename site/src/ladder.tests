import test_tabs { BrowserTab, css, open_tab, wait }
import ./testing/drafts { words_of }
import ./testing/pictures { columns_on_screen }
import ./testing/tabs { cupcake_link, leg_count, lower_texts, marked, slid_words, tab_with_pieces }

with test_tabs

test "each field has its piece, and each pose's words are ticked" {
  tab = open_tab("/")
  expect (tab.value("Top 2"), tab.value("Foot 2")) == ("tom", "ato")
  expect marked(tab, ".standing.good") == ["copycat", "tomato", "potter", "betray"]
  expect marked(tab, ".slid.good") == ["copy", "tomcat", "potato", "better", "ray"]
}

test "a piece that suits only one partner is marked, and she won't slide" {
  tab = open_tab("/")
  tab.click("Slide")
  tab.type("Foot 1", "ing")
  expect marked(tab, ".unlisted") == ["toming"]
  expect tab.has_text(css("#word-slid-1"), "not listed")
  expect tab.is_disabled("Slide") and leg_count(tab) == "4 legs"

  tab.point_at(css("#stage"), 420.0, 40.0)
  tab.pointer_down()
  tab.point_at(css("#stage"), 520.0, 40.0)
  tab.pointer_up()
  wait(4s)
  expect columns_on_screen(tab) == ["COPYING", "TOMATO", "POTTER", "BETRAY"]

  tab.type("Foot 1", "cat")
  expect tab.is_enabled("Slide") and leg_count(tab) == "4 legs"
}

test "an unfinished elephant doesn't perform" {
  tab = open_tab("/")
  tab.type("Top 3", "")
  wait(3100ms)
  expect marked(tab, ".open") == ["…ter", "…ato"]
  expect leg_count(tab) == "4 legs"
}

test "a word that's in both poses is marked as not new" {
  tab = open_tab("/")
  tab.type("Top 2", "copy")
  expect marked(tab, ".repeated") == ["copycat", "copycat"]
  expect tab.has_text(css("#word-slid-1"), "not new")
}

test "a field takes only as many letters as fit, and nothing else" {
  tab = open_tab("/")
  tab.type("Top 1", "Co-p y2")
  expect tab.value("Top 1") == "copy" and tab.is_enabled("Slide")
  tab.type("Top 1", "elephantine")
  expect tab.value("Top 1") == "elephan"
}

test "each field lies beside the two words that it makes" {
  tab = open_tab("/")
  expect is_beside(tab, "Top 2", "#word-slid-1", "#word-standing-1")
  expect is_beside(tab, "Foot 2", "#word-standing-1", "#word-slid-2")
}

test "a field is described by its two words, and by the notices" {
  tab = open_tab("/")
  tab.type("Foot 2", "ato!")
  ids = words_of(tab.attribute("Foot 2", "aria-describedby") else "")
  expect ids.flat_map(id => lower_texts(tab, "#{id}")).map(text => words_of(text).join(" "))
    == ["tomato listed", "potato listed", "a piece takes only the letters a to z."]
}

fn is_beside(tab: BrowserTab, field: Str, upper: Str, lower: Str) -> Bool {
  box = tab.bounding_box(field)
  (first, last) = (tab.bounding_box(css(upper)), tab.bounding_box(css(lower)))
  (box.y - first.y).abs() < 1.0 and (box.y + box.height - last.y - last.height).abs() < 1.0
}

test "a misspelled word isn't ticked, and its right spelling is" {
  tab = open_tab(cupcake_link)
  for (field, piece) in [("Top 1", "unzip"), ("Foot 1", "ed"), ("Top 2", "look")] {
    tab.type(field, piece)
  }

  tab.type("Foot 2", "out")
  expect marked(tab, ".unlisted") == ["unziped"] and tab.is_disabled("Slide")
  tab.type("Foot 1", "ped")
  expect marked(tab, ".standing.good") == ["unzipped", "lookout"]
}

test "NOTICE and POLLED slide to POLICE" {
  tab = tab_with_pieces("not", "ice", "pol", "led")
  expect marked(tab, ".slid.good") == ["not", "police", "led"]
  expect slid_words(tab) == "not · police · led"
}

test "a misspelling or a name is still marked as not listed" {
  (top, foot) =
    each(("quest", "ian"), ("un", "ziped"), ("par", "is"), ("potato", "s"), ("energy", "s"))
  tab = tab_with_pieces(top, foot, "", "")
  expect marked(tab, ".standing.unlisted") == [top + foot]
  expect tab.has_text(css("#word-standing-0"), "not listed")
}

test "a plural or a verb's ending makes a trick" {
  set_time_limit(120s)
  (pieces, slid) = each(
    (["potato", "es", "y", "am"], "potato · yes · am"),
    (["comma", "s", "a", "go"], "comma · as · go"),
    (["three", "s", "a", "go"], "three · as · go"),
    (["dismay", "ed", "b", "at"], "dismay · bed · at"),
  )
  tab = tab_with_pieces(pieces[0], pieces[1], pieces[2], pieces[3])
  expect marked(tab, ".unlisted") == []
  expect slid_words(tab) == slid
}
