// Ways to set the page up in a tab, and to read what it says.
import test_tabs { BrowserTab, css, open_blank_tab, open_tab }

// These open elephants on two, three, four and six legs.
pub const cupcake_link = "/?trick=cup-cake.tea-room"
pub const slumber_link = "/?trick=slum-ber.bar-gain.re-mark"
pub const wildcat_link = "/?trick=wild-cat.tom-ato.pot-ter.bet-ray"
pub const pencil_link = "/?trick=pen-cil.coun-ter.plan-et.po-rtal.mo-ose.ch-art"

// The page draws most words in capitals, and the tests write them in lower case.
pub fn lower_texts(tab: BrowserTab, selector: Str) -> List<Text> {
  tab.texts(css(selector)).map(text => text.lower_ascii())
}

// What the stage's caption says, such as "4 legs".
pub fn leg_count(tab: BrowserTab) -> Text { tab.texts(css(".count")).join(", ") }

// The names in the player's own herd, such as "cupcake · tearoom".
pub fn kept_names(tab: BrowserTab) -> List<Text> { lower_texts(tab, ".own .name") }

// The words in the ladder that have these classes, such as ".slid.good".
pub fn marked(tab: BrowserTab, classes: Str) -> List<Text> {
  lower_texts(tab, ".word{classes} .letters")
}

pub type Source = link | circus | own_herd | search

// She's LOVED, BAYOU, unless she's from the circus's herd, or a search that isn't on two legs.
pub fn open_from(tab: BrowserTab, source: Source) {
  match source {
    :link => tab.visit("/?trick=love-d.ba-you")
    :circus => tab.click("Open cupcake, tearoom")
    :own_herd => tab.click("Open loved, bayou")
    :search => {
      tab.type("Your words", "loved bayou bad")
      tab.press("enter")
      tab.click(css(".found li:first-child .poster"))
    }
  }
}

pub fn tab_with_draft(code: Str) -> BrowserTab {
  tab = open_blank_tab()
  tab.store(:local, "draft", "\"{code}\"")
  tab.store(:local, "herd", `{"codes": ["love-d.ba-you"]}`)
  tab.visit("/")
  tab
}

pub fn is_warned(tab: BrowserTab) -> Bool {
  tab.is_visible("Your own draft is behind her. Changing her will replace it.")
}

// Slides her, and reads the caption that's then lit.
pub fn slid_words(tab: BrowserTab) -> Text {
  tab.click("Slide")
  lower_texts(tab, ".words.slid.current")[0]
}

// Just the pieces that are suggested.
pub fn offered(tab: BrowserTab) -> List<Text> { lower_texts(tab, ".offered") }

// Opens the page on two legs, and types these pieces from tail to head.
pub fn tab_with_pieces(
  first_top: Str,
  first_foot: Str,
  second_top: Str,
  second_foot: Str,
) -> BrowserTab {
  tab = open_tab(cupcake_link)
  tab.type("Top 1", first_top)
  tab.type("Foot 1", first_foot)
  tab.type("Top 2", second_top)
  tab.type("Foot 2", second_foot)
  tab
}

pub fn open_touch_screen(width: Int, height: Int) -> BrowserTab {
  tab = open_blank_tab()
  tab.add_touch_screen()
  tab.resize(width, height)
  tab.visit("/")
  tab
}

// The rows of the suggestions, such as "tom tomato tomcat".
pub fn offers(tab: BrowserTab) -> List<Text> { lower_texts(tab, ".offer") }
