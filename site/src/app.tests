import test_tabs { BrowserTab, css, open_blank_tab, open_tab }
import ./helpers { marked }
import ./lexicon

with test_tabs

// This goes by the letters in the picture, and not by the page's own ticks.
fn slides_only_on_words(tab: BrowserTab) -> Bool {
  if tab.count(css("#stage .number.absent")) == 1 { return true }
  tops = pieces_drawn(tab, "top")
  feet = pieces_drawn(tab, "foot")
  for place in 0..=tops.size {
    top = tops.get(place) else ""
    if not lexicon.is_listed(if place == 0 { top } else { top + feet[place - 1] }) { return false }
    if place < tops.size and not lexicon.is_listed(top + feet[place]) { return false }
  }

  true
}

fn pieces_drawn(tab: BrowserTab, side: Str) -> List<Text> {
  tab.texts(css("#stage .piece.{side}")).map(text => text.lower_ascii().words().list().join(""))
}

test "whatever is pressed, she's never seen slid on anything but words" {
  set_time_limit(120s)
  tab = open_tab("/")
  tab.click("Slide")
  expect tab.count(css("#stage .number.absent")) == 0
  always(() => slides_only_on_words(tab), () => tab.run_random_steps(100))
}

test "the largest elephant fits a small phone, and the page opens at its top" {
  tab = open_blank_tab()
  tab.resize(340, 640)
  tab.visit("/?trick=pen-cil.coun-ter.plan-et.po-rtal.mo-ose.ch-art")
  expect tab.bounding_box(css("main h1")).y >= 0.0
  expect marked(tab, ".good").size == 13
  expect not tab.overflows_horizontally(css("html"))
}

test "the longest pieces stay inside the picture" {
  tab = open_tab("/")
  for field in ["Top 1", "Top 4", "Foot 4"] { tab.type(field, "mammoth") }
  stage = tab.bounding_box(css("#stage"))
  for letter in tab.bounding_boxes(css("#stage .letter")) {
    expect stage.y < letter.y and letter.y + letter.height < stage.y + stage.height
  }
}
