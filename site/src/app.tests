import test_tabs { BrowserTab, css, open_blank_tab, open_tab, wait }
import ./lexicon
import ./testing/drafts { words_of }
import ./testing/pictures { middle_x }
import ./testing/tabs { cupcake_link, lower_texts, marked, offered, open_touch_screen, pencil_link }

with test_tabs

test "the example in README.md runs as it's shown" {
  tab = open_tab("/")
  for button in ["Start afresh", "One leg fewer", "One leg fewer"] { tab.click(button) }
  for (field, piece, next) in [
    ("Top 1", "CUP", "Foot 1"), ("Foot 1", "CAKE", "Top 2"), ("Top 2", "TEA", "Foot 2"),
  ] {
    tab.type(field, piece)
    tab.press("tab")
    expect tab.is_focused(next)
  }

  expect offered(tab).size == 16
  tab.click(css(".offered", text: "room"))
  expect lower_texts(tab, ".words.current") == ["cupcake · tearoom"]
  wait(3100ms)
  expect lower_texts(tab, ".words.current") == ["cup · teacake · room"]

  tab.type("Your words", "LOVE YOU")
  tab.press("enter")
  expect tab.count(css(".found li")) == 3
  tab.click("Open loved, bayou, which slides to love, bad, you")
  expect marked(tab, ".standing.good") == ["loved", "bayou"]
}

// This goes by the letters in the picture, and not by the page's own ticks.
fn looks_finished(tab: BrowserTab) -> Bool {
  (tops, feet) = (pieces_drawn(tab, "top"), pieces_drawn(tab, "foot"))
  standing = List.filled_by(tops.size, place => tops[place] + feet[place])
  slid = List.filled_by(
    tops.size + 1,
    place => (tops.get(place) else "") + (feet.get(place - 1) else ""),
  )

  // A blank is drawn as "?", which is in no word.
  (standing + slid).all(word => lexicon.is_listed(word))
    and not slid.any(word => standing.has(word))
}

fn pieces_drawn(tab: BrowserTab, side: Str) -> List<Text> {
  lower_texts(tab, "#stage .piece.{side}").map(text => words_of(text).join(""))
}

// This goes by where the strip really is, even partway through a slide.
fn has_slid(tab: BrowserTab) -> Bool {
  pieces = tab.bounding_boxes(css("#stage .piece"))
  (middle_x(pieces[pieces.size / 2]) - middle_x(pieces[0])).abs() > 0.5
}

fn acts_as_she_looks(tab: BrowserTab) -> Bool {
  if looks_finished(tab) { return tab.is_enabled("Slide") }
  not has_slid(tab)
    and tab.count(css("#stage.unfinished .number.absent")) == 1
    and tab.count(css(".stage button:enabled")) == 0
}

test "whatever is pressed, she's never seen slid on anything but new words" {
  set_time_limit(240s)
  tab = open_tab("/")
  tab.click("Slide")
  wait(1s)
  expect looks_finished(tab) and has_slid(tab) and tab.count(css("#stage .number.absent")) == 0
  expect tab.count(css(".stage button:enabled")) == 5
  always(() => acts_as_she_looks(tab), () => tab.run_random_steps(100))
}

// Random typing would hardly ever repeat a word, so this breaks each rule on purpose.
test "a slid elephant stands at once when a piece is unlisted, blank or makes a repeat" {
  set_time_limit(120s)
  tab = open_tab(cupcake_link)
  tab.click("Slide")
  wait(1s)
  expect has_slid(tab)
  always(
    () => acts_as_she_looks(tab),
    () => {
      tab.type("Foot 2", each("leg", "", "cake"))
      wait(1s)
    },
  )
  expect not looks_finished(tab)
}

test "she stands, even in the middle of a drag, if another tab spoils her" {
  (tab, other) = (open_tab("/"), open_tab("/"))
  tab.point_at(css("#stage"), 200.0, 100.0)
  tab.pointer_down()
  tab.point_at(css("#stage"), 230.0, 100.0)
  expect has_slid(tab)
  other.type("Top 2", "copy")
  wait(100ms)
  tab.point_at(css("#stage"), 270.0, 100.0)
  expect not looks_finished(tab) and acts_as_she_looks(tab)
}

test "the largest elephant fits a small phone, and the page opens at its top" {
  tab = open_blank_tab()
  tab.resize(340, 640)
  tab.visit(pencil_link)
  expect tab.bounding_box(css("main h1")).y >= 0.0
  expect marked(tab, ".good").size == 13
  expect not tab.overflows_horizontally(css("html"))
}

test "the longest pieces stay inside the picture" {
  tab = open_tab("/")
  for field in ["Top 1", "Top 4", "Foot 4"] { tab.type(field, "mammoth") }
  stage = tab.bounding_box(css("#stage"))
  for letter in tab.bounding_boxes(css("#stage .letter")) {
    expect stage.y < letter.y and letter.y + letter.height < stage.y + stage.height
  }
}

// All that the page shows and has saved, and the field that has the focus.
fn outcome(tab: BrowserTab) -> List<Text> {
  saved = ["draft", "herd"].map(key => tab.stored(:local, key) else "")
  focused = if tab.count(css("input:focus")) == 1 { tab.name_of(css("input:focus")) } else { "" }
  [tab.screen(), focused] + saved
}

// These come in an order in which most of them move the page, or change what's on it.
test "a tap on any kind of control does just what a mouse's click does" {
  set_time_limit(240s)
  (width, height) = each((390, 844), (844, 390))
  (finger, mouse) = (open_touch_screen(width, height), open_tab("/", browser: "mouse"))
  mouse.resize(width, height)
  for target in [
    "Pause",
    css("#stage .top:has(.letter)", text: "TOM"),
    "Foot 4",
    "tomcat",
    "Find elephants",
    "More",
    css(".found li:first-child .poster"),
    "Slide",
    "Keep her",
    "Open cupcake, tearoom",
    "Top 2",
    "One leg more",
    "Top 3",
    css(".offer:first-child"),
    "Undo",
    "Redo",
    "One leg fewer",
    css(".release"),
    "Bring her back",
    css(".own .poster"),
    "Start afresh",
  ] {
    finger.tap(target)
    mouse.click(target)
    wait(1s)
    expect (target, outcome(finger)) == (target, outcome(mouse))
  }
}
