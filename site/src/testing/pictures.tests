// Ways to read an elephant back from where her letters are drawn.
import test_tabs { BoundingBox, BrowserTab, css }

// A letter on the screen, and where its middle is.
data Letter { text: Text, x: F64, y: F64, height: F64 }

pub fn middle_x(box: BoundingBox) -> F64 { box.x + box.width / 2.0 }

fn cut_y(tab: BrowserTab, picture: Str) -> F64 { tab.bounding_box(css("{picture} .cut")).y }

// `slid_by` moves all that's below the cut, as someone would who had cut it out of paper.
fn columns_in(tab: BrowserTab, picture: Str, slid_by: F64 = 0.0) -> List<List<Letter>> {
  cut = cut_y(tab, picture)
  target = css("{picture} .letter")
  texts = tab.texts(target)
  var letters = List<Letter>()
  for i, box in tab.bounding_boxes(target) {
    y = box.y + box.height / 2.0
    x = middle_x(box) + if y > cut { slid_by } else { 0.0 }
    letters.push(Letter { text: texts[i], x, y, height: box.height })
  }

  var columns = List<List<Letter>>(), last_x = -99.0
  for letter in letters.sorted_by(letter => letter.x.to_int_clamped(0, 9999)) {
    if letter.x > last_x + 2.0 { columns.push([]) }
    last_x = letter.x
    columns[columns.size - 1].push(letter)
  }

  columns.map(column => column.sorted_by(letter => letter.y.to_int_clamped(-9999, 9999)))
}

fn spelled(letters: [Letter]) -> Text { letters.map(letter => letter.text).join("") }

// Reads the picture as a person would, down each column of letters from left to right.
pub fn columns_on_screen(tab: BrowserTab) -> List<Text> {
  columns_in(tab, "#stage").map(column => spelled(column))
}

// Reads any picture in the same way, with a slash where the cut is, as in "cup/ tea/cake /room".
// It also expects that no letter is cropped, and that no leg has a gap or a pile-up in it.
pub fn legs_on_screen(tab: BrowserTab, picture: Str, slid_by: F64 = 0.0) -> Text {
  frame = tab.bounding_box(css(picture))
  cut = cut_y(tab, picture)
  var legs = List<Text>()
  for column in columns_in(tab, picture, slid_by: slid_by) {
    for row, letter in column {
      expect frame.x < letter.x < frame.x + frame.width
      expect frame.y + letter.height < letter.y < frame.y + frame.height - letter.height
      if row > 0 {
        expect 0.7 < (letter.y - column[row - 1].y) / letter.height < 1.7
      }
    }

    top = spelled(column.filter(letter => letter.y < cut))
    legs.push("{top}/{spelled(column.filter(letter => letter.y > cut))}")
  }

  legs.join(" ").lower_ascii()
}

// Both readings of each of these were worked out by hand.
pub data Reading { standing: Text, slid: Text }

// There's one of each size. They have pieces of one letter and of seven, both above and below the
// cut, and both at an end and with a partner in each pose.
pub const uneven_tricks: List<Reading> = [
  Reading { standing: "a/lly who/a", slid: "a/ who/lly /a" },
  Reading { standing: "message/s her/mit e/motions", slid: "message/ her/s e/mit /motions" },
  Reading {
    standing: "i/tch cru/ise unw/ell s/tumbled",
    slid: "i/ cru/tch unw/ise s/ell /tumbled",
  },
  Reading {
    standing: "dog/s achieve/d car/e b/locking c/at",
    slid: "dog/ achieve/s car/d b/e c/locking /at",
  },
  Reading {
    standing: "a/ble hum/ane cr/eed birds/ong lifel/ike b/ringing",
    slid: "a/ hum/ble cr/ane birds/eed lifel/ong b/ike /ringing",
  },
]

pub fn Reading.link(self) -> Text { "/?trick={@standing.replace("/", "-").replace(" ", ".")}" }
