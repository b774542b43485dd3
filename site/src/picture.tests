import test_tabs { open_tab, wait }
import ./helpers { columns_on_screen }

test "the letters line up into each pose's words" with test_tabs {
  tab = open_tab("/")
  expect columns_on_screen(tab) == ["COPYCAT", "TOMATO", "POTTER", "BETRAY"]
  tab.click("Slide")
  wait(1s)
  expect columns_on_screen(tab) == ["COPY", "TOMCAT", "POTATO", "BETTER", "RAY"]
}
