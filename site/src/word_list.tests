import test_tabs { BrowserTab, css, open_tab }
import ./testing/pictures { uneven_tricks }
import ./testing/tabs { lower_texts }

with test_tabs

// The words whose dot has gone on to the next line without them.
fn parted_from_their_dots(tab: BrowserTab) -> List<Text> {
  followed = css(".entry:not(:last-child) .spelled")
  (words, boxes) = (tab.texts(followed), tab.bounding_boxes(followed))
  dots = tab.bounding_boxes(css(".dot"))
  expect dots.size == boxes.size
  var parted = List<Text>()
  for i, dot in dots {
    if (dot.y - boxes[i].y).abs() > 1.0 or dot.x < boxes[i].x { parted.push(words[i]) }
  }

  parted
}

// A word that's too long for its line spills out of it, or is cut off.
fn has_a_cropped_word(tab: BrowserTab) -> Bool {
  tab.overflows_horizontally(css("html, .caption, .words, .poster, .name"))
}

test "on a phone, no line under the stage or in a herd begins with a dot" {
  tab = open_tab("/?trick=vie-wer.se-ller.ki-th.nor-mal.mam-moth")
  tab.click("Keep her")
  tab.resize(360, 800)
  for list in [".words.standing", ".own .name"] {
    expect lower_texts(tab, list)[0] == "viewer · seller · kith · normal · mammoth"
    boxes = tab.bounding_boxes(css("{list} .spelled"))
    expect boxes[4].y > boxes[0].y
  }

  expect parted_from_their_dots(tab) == []
  expect not has_a_cropped_word(tab) and not tab.overflows_horizontally(css(".ladder .letters"))
}

test "at any width, each dot stays beside the word before it, and every word is whole" {
  set_time_limit(120s)
  tab = open_tab("/?trick=mammoth-s.her-mit.e-motions")
  tab.click("Keep her")
  tab.visit(uneven_tricks[4].link())
  tab.click("Keep her")
  for width in 320..=1280 by 24 {
    tab.resize(width, 800)
    expect (width, parted_from_their_dots(tab)) == (width, [])
    expect not has_a_cropped_word(tab)
  }
}
