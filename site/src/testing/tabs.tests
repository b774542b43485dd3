// Ways to set the page up in a tab, and to read what it says.
import test_tabs { BrowserTab, css, open_blank_tab }

// The words in the ladder that have these classes, such as ".slid.good".
pub fn marked(tab: BrowserTab, classes: Str) -> List<Text> {
  tab.texts(css(".word{classes} .letters")).map(word => word.lower_ascii())
}

pub type Source = link | circus | own_herd | search

// She's LOVED, BAYOU, unless she's from the circus's herd, or a search that isn't on two legs.
pub fn open_from(tab: BrowserTab, source: Source) {
  match source {
    :link => tab.visit("/?trick=love-d.ba-you")
    :circus => tab.click("Open cupcake, tearoom")
    :own_herd => tab.click("Open loved, bayou")
    :search => {
      tab.type("Your words", "loved bayou bad")
      tab.press("enter")
      tab.click(css(".found li:first-child .poster"))
    }
  }
}

pub fn tab_with_draft(code: Str) -> BrowserTab {
  tab = open_blank_tab()
  tab.store(:local, "draft", "\"{code}\"")
  tab.store(:local, "herd", `{"codes": ["love-d.ba-you"]}`)
  tab.visit("/")
  tab
}
