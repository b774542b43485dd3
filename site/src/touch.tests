// A tap goes on after the finger has lifted: the browser then presses and clicks that place again,
// and finds there whatever the page has moved under it.
import test_tabs { BrowserTab, css, open_blank_tab, open_tab, wait }
import ./testing/tabs { leg_count, marked, pencil_link, wildcat_link }

with test_tabs

fn open_touch_screen(width: Int, height: Int) -> BrowserTab {
  tab = open_blank_tab()
  tab.add_touch_screen()
  tab.resize(width, height)
  tab.visit("/")
  tab
}

// The point is in the picture's own units, of which there are 84 from one leg to the next.
fn tap_picture(tab: BrowserTab, x: F64, y: F64) {
  tab.finger_down(css("#stage"), x, y)
  wait(100ms)
  tab.finger_up()
  wait(400ms)
}

test "a tap on TOM goes to its field, and presses nothing that the jump brings under the finger" {
  tab = open_touch_screen(390, 844)
  tap_picture(tab, 84.0, -60.0)
  expect marked(tab, ".standing") == ["copycat", "tomato", "potter", "betray"]
  expect tab.is_focused("Top 2") and tab.is_disabled("Undo")
}

test "a tap on a friend's elephant leaves her there, and the draft behind her" {
  tab = open_touch_screen(390, 844)
  tab.type("Top 1", "mine")
  tab.visit(wildcat_link)
  tap_picture(tab, 84.0, -60.0)
  tab.reload()
  expect (tab.value("Top 1"), tab.address()) == ("wild", wildcat_link)
  tab.click("Undo")
  expect marked(tab, ".standing") == ["minecat", "tomato", "potter", "betray"]
}

test "on any screen and in either pose, a tap on a piece focuses its field and does nothing else" {
  set_time_limit(240s)
  (width, height) = each((390, 844), (360, 640), (412, 915), (768, 1024), (1180, 820), (844, 390))
  tab = open_touch_screen(width, height)
  tab.click("Pause")
  for places_slid in 0..=1 {
    for leg in 0..4 {
      for (side, place, y) in [("Top", leg, -60.0), ("Foot", leg + places_slid, 60.0)] {
        field = "{side} {leg + 1}"
        tap_picture(tab, 84.0 * F64(place), y)
        expect (field, tab.is_focused(field)) == (field, true)
        expect tab.stored_keys(:local) == [] and tab.value("Your words") == ""
        expect tab.is_disabled("Undo") and leg_count(tab) == "{4 + places_slid} legs"
      }
    }

    tab.click("Slide")
    wait(1s)
  }
}

// All that the page shows and has saved, and the field that has the focus.
fn outcome(tab: BrowserTab) -> List<Text> {
  saved = ["draft", "herd"].map(key => tab.stored(:local, key) else "")
  focused = if tab.count(css("input:focus")) == 1 { tab.name_of(css("input:focus")) } else { "" }
  [tab.screen(), focused] + saved
}

// These come in an order in which most of them move the page, or change what's on it.
test "a tap on any kind of control does just what a mouse's click does" {
  set_time_limit(240s)
  (width, height) = each((390, 844), (844, 390))
  (finger, mouse) = (open_touch_screen(width, height), open_tab("/", browser: "mouse"))
  mouse.resize(width, height)
  for target in [
    "Pause",
    css("#stage .top:has(.letter)", text: "TOM"),
    "Foot 4",
    "tomcat",
    "Find elephants",
    "More",
    css(".found li:first-child .poster"),
    "Slide",
    "Keep her",
    "Open cupcake, tearoom",
    "Top 2",
    "One leg more",
    "Top 3",
    css(".offer:first-child"),
    "Undo",
    "Redo",
    "One leg fewer",
    css(".release"),
    "Bring her back",
    css(".own .poster"),
    "Start afresh",
  ] {
    finger.tap(target)
    mouse.click(target)
    wait(1s)
    expect (target, outcome(finger)) == (target, outcome(mouse))
  }
}

test "a finger drags her feet, and that selects no piece" {
  tab = open_touch_screen(390, 844)
  tab.finger_down(css("#stage"), 84.0, 60.0)
  tab.finger_move(css("#stage"), 168.0, 60.0)
  tab.finger_up()
  wait(400ms)
  expect leg_count(tab) == "5 legs" and tab.count(css("input:focus")) == 0
}

// This is the one other place where a tap sends the focus to a field that may be out of sight.
test "a tap on a suggestion takes just that piece, though the page jumps to the next blank" {
  tab = open_touch_screen(844, 390)
  tab.visit(pencil_link)
  for field in ["Top 1", "Foot 6"] { tab.type(field, "") }
  offer = css(".offered", text: "art")
  tab.finger_down(offer, 10.0, 10.0)
  expect tab.bounding_box("Top 1").y < 0.0
  wait(100ms)
  tab.finger_up()
  wait(400ms)
  expect marked(tab, ".standing") == ["…cil", "counter", "planet", "portal", "moose", "chart"]
  expect tab.is_focused("Top 1") and tab.value("Your words") == ""
}
