import test_tabs { css, open_tab, wait }
import ./testing/pictures { legs_on_screen, middle_x, uneven_tricks }
import ./testing/tabs { cupcake_link }

with test_tabs

test "paper gets the standing elephant and how to cut her, and not the controls" {
  tab = open_tab(cupcake_link)
  tab.click("Slide")
  expect not tab.is_visible("Cut along the dashed line.")
  expect tab.is_visible("Keep her")
  tab.set_printing(true)
  expect tab.is_visible("Cut along the dashed line.") and not tab.is_visible("Keep her")
  expect tab.texts(css(".printout .letter")).join("") == "CUPTEACAKEROOM"
  (tops, feet) =
    (tab.bounding_boxes(css(".printout .top")), tab.bounding_boxes(css(".printout .foot")))
  expect (tops[0].x + tops[0].width / 2.0 - feet[0].x - feet[0].width / 2.0).abs() < 1.0
}

test "an unfinished elephant isn't printed" {
  tab = open_tab("/")
  tab.type("Top 1", "cop")
  expect tab.is_disabled("Print and cut")
  tab.set_printing(true)
  expect tab.has_text(css(".printout"), "isn't finished")
    and tab.count(css(".printout .letter")) == 0
}

test "any printout reads rightly, and again once it's cut and slid as it says" {
  set_time_limit(120s)
  trick = uneven_tricks[each(0..5)]
  tab = open_tab(trick.link())
  tab.click("Slide")
  wait(1s)
  tab.set_printing(true)
  expect legs_on_screen(tab, ".printout .picture") == trick.standing

  tall_tub = tab.bounding_boxes(css(".printout .strip .blanket"))[0]
  hind_leg = tab.bounding_boxes(css(".printout .top"))[0]
  expect legs_on_screen(tab, ".printout .picture", slid_by: middle_x(hind_leg) - middle_x(tall_tub))
    == trick.slid
}
