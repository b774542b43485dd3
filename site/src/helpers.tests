import test_tabs { BrowserTab, css }
import ./draft { Draft }
import ./legs { Leg }

// Builds a draft from text such as "cup/cake tea/", where the last foot is blank.
pub fn draft_of(text: Str) -> Draft {
  var legs = List<Leg>()
  for leg in text.words() {
    (top, foot) = leg.cut('/')
    legs.push(Leg { top, foot: foot else panic("a leg needs a slash") })
  }

  Draft { legs }
}

// Reads the picture as a person would, down each column of letters from left to right.
pub fn columns_on_screen(tab: BrowserTab) -> List<Text> {
  target = css("#stage .letter")
  letters = tab.texts(target)
  var placed = List<(Int, Int, Text)>()
  for i, box in tab.bounding_boxes(target) {
    middle = (box.x + box.width / 2.0).to_int_clamped(0, 9999)
    placed.push((middle, box.y.to_int_clamped(-9999, 9999), letters[i]))
  }

  var columns = List<List<(Int, Text)>>(), last_middle = -99
  for (middle, y, letter) in placed.sorted() {
    if middle > last_middle + 2 { columns.push([]) }
    last_middle = middle
    columns[columns.size - 1].push((y, letter))
  }

  columns.map(column => column.sorted().map(entry => entry.1).join(""))
}

// The words in the ladder that have these classes, such as ".slid.good".
pub fn marked(tab: BrowserTab, classes: Str) -> List<Text> {
  tab.texts(css(".word{classes} .letters")).map(word => word.lower_ascii())
}
