import test_tabs { BrowserTab, css, open_blank_tab, open_tab, wait }
import ./testing/pictures { columns_on_screen }
import ./testing/tabs { leg_count, lower_texts, marked, open_touch_screen, wildcat_link }

with test_tabs

test "she performs by herself, gaining a leg and losing it" {
  tab = open_tab("/")
  expect leg_count(tab) == "4 legs"
  expect tab.count(css("#stage .number:not(.absent)")) == 4
  wait(3100ms)
  expect leg_count(tab) == "5 legs"
  expect tab.count(css("#stage .number:not(.absent)")) == 5
  wait(3s)
  expect leg_count(tab) == "4 legs"
}

test "the caption gives both readings and counts the letters" {
  tab = open_tab("/")
  expect lower_texts(tab, ".words")
    == ["copycat · tomato · potter · betray", "copy · tomcat · potato · better · ray"]
  expect tab.has_text(css(".reading"), "The same 25 letters")
  tab.click("Slide")
  expect lower_texts(tab, ".words.current")[0].starts_with("copy · ")
}

test "sliding by hand stops the performance, and Play starts it again" {
  tab = open_tab("/")
  tab.click("Slide")
  wait(10s)
  expect leg_count(tab) == "5 legs"
  tab.click("Slide")
  tab.click("Play")
  wait(3100ms)
  tab.click("Pause")
  wait(10s)
  expect leg_count(tab) == "5 legs"
}

test "she waits to be asked if the device wants less motion" {
  tab = open_blank_tab()
  tab.set_reduced_motion(true)
  tab.visit("/")
  wait(4s)
  expect leg_count(tab) == "4 legs" and tab.is_visible("Play")
}

// The distance is in the picture's own units, of which there are 84 from one leg to the next.
fn drag_by(tab: BrowserTab, distance: F64) {
  tab.point_at(css("#stage"), 200.0, 100.0)
  tab.pointer_down()
  tab.point_at(css("#stage"), 200.0 + distance, 100.0)
}

test "the strip follows the pointer, and settles in the nearer pose" {
  tab = open_tab("/")
  feet = css("#stage .foot")
  before = tab.bounding_boxes(feet)
  drag_by(tab, 21.0)
  moved = tab.bounding_boxes(feet)[0].x - before[0].x
  expect (moved - (before[1].x - before[0].x) / 4.0).abs() < 1.0
  tab.pointer_up()
  wait(4s)
  expect columns_on_screen(tab) == ["COPYCAT", "TOMATO", "POTTER", "BETRAY"]

  drag_by(tab, 300.0)
  expect columns_on_screen(tab) == ["COPY", "TOMCAT", "POTATO", "BETTER", "RAY"]
  tab.pointer_up()
  wait(4s)
  expect leg_count(tab) == "5 legs"
}

test "the strip can't be pulled back past her standing pose" {
  tab = open_tab("/")
  drag_by(tab, -84.0)
  expect columns_on_screen(tab) == ["COPYCAT", "TOMATO", "POTTER", "BETRAY"]
}

test "a second finger doesn't take the strip, and an interrupted drag still settles" {
  tab = open_blank_tab()
  tab.add_touch_screen()
  tab.visit("/")
  tab.finger_down(css("#stage"), 200.0, 100.0)
  tab.finger_move(css("#stage"), 255.0, 100.0)
  tab.finger_down(css("#stage"), 168.0, -60.0, finger: 2)
  tab.finger_up(finger: 2)
  expect tab.count(css("#stage.dragging")) == 1 and not tab.is_focused("Top 3")
  tab.cancel_touch()
  wait(1s)
  expect columns_on_screen(tab) == ["COPY", "TOMCAT", "POTATO", "BETTER", "RAY"]
}

fn click_at(tab: BrowserTab, x: F64, y: F64) {
  tab.point_at(css("#stage"), x, y)
  tab.pointer_down()
  tab.pointer_up()
}

test "a click on a piece goes to its field, wherever the strip is" {
  tab = open_tab("/")
  click_at(tab, 168.0, -60.0)
  expect tab.is_focused("Top 3") and tab.texts(css("#stage .selected .letter")) == ["P", "O", "T"]
  click_at(tab, 168.0, 60.0)
  expect tab.is_focused("Foot 3") and tab.is_visible("Pause")
  tab.click("Slide")
  wait(1s)
  click_at(tab, 168.0, 60.0)
  expect tab.is_focused("Foot 2") and tab.texts(css("#stage .selected .letter")) == ["A", "T", "O"]
}

test "neither a drag nor a click on her head selects a piece" {
  tab = open_tab("/")
  drag_by(tab, 60.0)
  tab.pointer_up()
  click_at(tab, 460.0, -200.0)
  expect tab.has_text(css(".suggestions h3"), "top 1") and not tab.is_focused("Top 1")
}

// A tap goes on after the finger has lifted: the browser then presses and clicks that place again,
// and finds there whatever the page has moved under it.

// The point is in the picture's own units, of which there are 84 from one leg to the next.
fn tap_picture(tab: BrowserTab, x: F64, y: F64) {
  tab.finger_down(css("#stage"), x, y)
  wait(100ms)
  tab.finger_up()
  wait(400ms)
}

test "a tap on TOM goes to its field, and presses nothing that the jump brings under the finger" {
  tab = open_touch_screen(390, 844)
  tap_picture(tab, 84.0, -60.0)
  expect marked(tab, ".standing") == ["copycat", "tomato", "potter", "betray"]
  expect tab.is_focused("Top 2") and tab.is_disabled("Undo")
}

test "a tap on a friend's elephant leaves her there, and the draft behind her" {
  tab = open_touch_screen(390, 844)
  tab.type("Top 1", "mine")
  tab.visit(wildcat_link)
  tap_picture(tab, 84.0, -60.0)
  tab.reload()
  expect (tab.value("Top 1"), tab.address()) == ("wild", wildcat_link)
  tab.click("Undo")
  expect marked(tab, ".standing") == ["minecat", "tomato", "potter", "betray"]
}

test "on any screen and in either pose, a tap on a piece focuses its field and does nothing else" {
  set_time_limit(240s)
  (width, height) = each((390, 844), (360, 640), (412, 915), (768, 1024), (1180, 820), (844, 390))
  tab = open_touch_screen(width, height)
  tab.click("Pause")
  for places_slid in 0..=1 {
    for leg in 0..4 {
      for (side, place, y) in [("Top", leg, -60.0), ("Foot", leg + places_slid, 60.0)] {
        field = "{side} {leg + 1}"
        tap_picture(tab, 84.0 * F64(place), y)
        expect (field, tab.is_focused(field)) == (field, true)
        expect tab.stored_keys(:local) == [] and tab.value("Your words") == ""
        expect tab.is_disabled("Undo") and leg_count(tab) == "{4 + places_slid} legs"
      }
    }

    tab.click("Slide")
    wait(1s)
  }
}

test "a finger drags her feet, and that selects no piece" {
  tab = open_touch_screen(390, 844)
  tab.finger_down(css("#stage"), 84.0, 60.0)
  tab.finger_move(css("#stage"), 168.0, 60.0)
  tab.finger_up()
  wait(400ms)
  expect leg_count(tab) == "5 legs" and tab.count(css("input:focus")) == 0
}
