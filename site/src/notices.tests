import test_tabs { BrowserTab, css, open_tab }

with test_tabs

const cupcake_link = "/?trick=cup-cake.tea-room"

fn is_warned(tab: BrowserTab) -> Bool {
  tab.is_visible("Your own draft is behind her. Changing her will replace it.")
}

test "the page warns of the draft that's behind an elephant, until she's changed or sent away" {
  tab = open_tab("/")
  tab.type("Top 1", "mine")
  expect not is_warned(tab)
  tab.visit(cupcake_link)
  expect is_warned(tab)
  tab.type("Top 1", "cupx")
  expect not is_warned(tab)
  tab.click("Undo")
  expect tab.value("Top 1") == "cup" and is_warned(tab)
  tab.click("Undo")
  expect tab.value("Top 1") == "mine" and not is_warned(tab)
  tab.click("Open slumber, bargain, remark")
  expect is_warned(tab)
}
