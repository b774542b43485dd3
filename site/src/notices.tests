import random
import test_tabs { BrowserTab, css, open_tab }
import ./testing/samples { one_of }
import ./testing/tabs { cupcake_link, is_warned, pencil_link, tab_with_draft }

with test_tabs

test "the warning isn't printed" {
  tab = tab_with_draft("mine-.-")
  tab.visit(cupcake_link)
  expect is_warned(tab)
  tab.set_printing(true)
  expect not is_warned(tab)
}

test "the warning is in view, and clear of the field, when a click on a piece goes to it" {
  set_time_limit(120s)
  (width, height) = each((360, 640), (844, 390), (1280, 800))
  tab = tab_with_draft("mine-.-")
  tab.resize(width, height)
  tab.visit(pencil_link)
  for piece in ["PEN", "ART", "COUN"] {
    tab.click(css("#stage .piece", text: piece))
    notice = tab.bounding_box(css(".cautions"))
    expect is_warned(tab) and not notice.overlaps(tab.bounding_box(css("input:focus")))
    expect 0.0 <= notice.x and notice.x + notice.width <= F64(width)
    expect 0.0 <= notice.y and notice.y + notice.height <= F64(height)
  }
}

// This is from the top of the page, since not every browser scrolls to make up for a change above.
fn depth_of_fields(tab: BrowserTab) -> Int {
  (tab.bounding_box("Top 1").y - tab.bounding_box(css("main h1")).y).round().to_int_clamped(0, 9999)
}

test "at any width, the fields stay put as a letter spoils her and the warning goes" {
  set_time_limit(240s)
  link = each(cupcake_link, "/?trick=toll-gate.tail-coat.rain-drop.back-ward", pencil_link)
  tab = tab_with_draft("mine-.-")
  tab.visit(link)
  tab.click("Keep her")
  for width in [360, 375, 390, 412, 600, 768, 940, 1280] {
    tab.resize(width, 800)
    before = depth_of_fields(tab)
    expect is_warned(tab)
    tab.press_in("Top 1", "x")
    expect not is_warned(tab) and (width, depth_of_fields(tab)) == (width, before)
    tab.click("Undo")
  }
}

const only_letters = "A piece takes only the letters A to Z."
const only_seven = "A piece has seven letters at most."

fn enter(tab: BrowserTab, field: Str, text: Str, is_pasted: Bool) {
  if is_pasted {
    tab.press_in(field, "ctrl+a")
    tab.paste(field, text)
  } else {
    tab.type(field, text)
  }
}

// How many times the page gives each of the two limits.
fn limits_told(tab: BrowserTab) -> (Int, Int) {
  page = tab.texts(css("main"))[0]
  (page.split_text(only_letters).list().size - 1, page.split_text(only_seven).list().size - 1)
}

test "a piece that loses letters says once which limit it met, and keeps the focus" {
  (tab, is_pasted) = (open_tab("/"), each(false, true))
  for (text, piece, told) in [
    ("naïve", "nave", (1, 0)),
    ("questions", "questio", (0, 1)),
    ("Wild ", "wild", (0, 0)),
    ("Café", "caf", (1, 0)),
  ] {
    enter(tab, "Top 1", text, is_pasted)
    expect (tab.value("Top 1"), limits_told(tab)) == (piece, told) and tab.is_focused("Top 1")
  }
}

test "whatever is typed or pasted, the page tells of just the limits that cost it something" {
  set_time_limit(120s)
  (letters, spaces) = (["a", "z", "A", "Z", "m"], [" ", "\u{a0}"])
  others = ["é", "ß", "\u{212a}", "2", "-", "'", "@", "[", "\{", "\u{308}", "🐘"]
  (tab, is_pasted) = (open_tab("/"), each(false, true))
  var rng = random.new(1), seen = Set<(Int, Int)>()
  for round in 0..24 {
    (letter_count, other_count) = (1 + rng.below(11), rng.below(4) / 2)
    var keys = List.filled_by(letter_count, _ => one_of(letters, edit rng))
    for _ in 0..other_count { keys.push(one_of(others, edit rng)) }
    for _ in 0..rng.below(3) { keys.push(one_of(spaces, edit rng)) }
    rng.shuffle(edit keys)

    (text, field) = (keys.join(""), if round % 2 == 0 { "Top 1" } else { "Foot 4" })
    enter(tab, field, text, is_pasted)
    told = (other_count, if letter_count > 7 { 1 } else { 0 })
    expect (text, tab.value(field).size, limits_told(tab)) == (text, min(letter_count, 7), told)
    expect tab.is_focused(field)
    _ = seen.add(told)
  }

  expect seen.size == 4
}

test "a message about a piece goes once that's cut back, undone or left" {
  tab = open_tab("/")
  tab.type("Top 1", "naïve")
  expect limits_told(tab) == (1, 0)
  match each(0..3) {
    0 => tab.press("backspace")
    1 => tab.click("Undo")
    else => tab.focus("Foot 1")
  }

  expect limits_told(tab) == (0, 0)
}

test "a letter typed before a full piece pushes its last one out, which is told until she changes" {
  tab = open_tab("/")
  tab.type("Top 1", "MAMMOTH")
  expect limits_told(tab) == (0, 0)
  for key in ["home", "X"] { tab.press(key) }
  expect (tab.value("Top 1"), limits_told(tab)) == ("xmammot", (0, 1))
  tab.click("One leg more")
  expect limits_told(tab) == (0, 0)
}

test "a letter that's dropped from a guest changes nothing, and every notice fits a phone" {
  tab = tab_with_draft("mine-.-")
  tab.resize(360, 640)
  tab.visit("/?trick=mammoth-s.her-mit.e-motions")
  before = depth_of_fields(tab)
  for key in ["end", "2", "x"] { tab.press_in("Top 1", key) }
  expect is_warned(tab) and limits_told(tab) == (1, 1) and depth_of_fields(tab) == before
  expect not tab.bounding_box(css(".cautions")).overlaps(tab.bounding_box("Start afresh"))
  expect tab.value("Top 1") == "mammoth" and tab.stored(:local, "draft") == `"mine-.-"`
}
