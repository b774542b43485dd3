import test_tabs { css, open_tab, wait }
import ./testing/pictures { columns_on_screen, legs_on_screen, uneven_tricks }
import ./testing/tabs { leg_count }

test "the letters line up into each pose's words" with test_tabs {
  tab = open_tab("/")
  expect columns_on_screen(tab) == ["COPYCAT", "TOMATO", "POTTER", "BETRAY"]
  tab.click("Slide")
  wait(1s)
  expect columns_on_screen(tab) == ["COPY", "TOMCAT", "POTATO", "BETTER", "RAY"]
}

test "so do uneven pieces, on any number of legs" with test_tabs {
  set_time_limit(120s)
  legs = each(2..=6)
  trick = uneven_tricks[legs - 2]
  tab = open_tab(trick.link())
  expect legs_on_screen(tab, "#stage") == trick.standing
  expect leg_count(tab) == "{legs} legs"
  tab.click("Slide")
  wait(1s)
  expect legs_on_screen(tab, "#stage") == trick.slid
  expect leg_count(tab) == "{legs + 1} legs"
}
