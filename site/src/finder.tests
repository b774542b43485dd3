import test_tabs { BrowserTab, css, open_tab, wait }
import ./testing/drafts { words_of }
import ./testing/pictures { legs_on_screen }
import ./testing/tabs {
  cupcake_link, kept_names, leg_count, lower_texts, marked, pencil_link, slumber_link,
}

with test_tabs

fn look_for(tab: BrowserTab, words: Str) {
  tab.type("Your words", words)
  tab.click("Find elephants")
}

fn look_for_but_not(tab: BrowserTab, words: Str, but_not: Str) {
  tab.type("But not", but_not)
  look_for(tab, words)
}

fn said(tab: BrowserTab) -> Text { tab.texts(css(".report")).join("") }

// The words beneath each picture, as in "loved bayou / love bad you".
fn finds(tab: BrowserTab) -> List<Text> {
  (standing, slid) = (tab.texts(css(".pose.standing")), tab.texts(css(".pose.slid")))
  List.filled_by(standing.size, i => "{standing[i]} / {slid[i]}".replace(" · ", " ").lower_ascii())
}

// The pieces in each picture, as in "love/d ba/you".
fn legs_of_finds(tab: BrowserTab) -> List<Text> {
  List.filled_by(tab.count(css(".found li")), i => {
    legs_on_screen(tab, ".found li:nth-child({i + 1}) .picture")
  })
}

fn all_have(tab: BrowserTab, words: Str, legs: Int) -> Bool {
  finds(tab).size > 0 and finds(tab).all(find => {
    shown = words_of(find)
    shown.find("/") == legs and words_of(words).all(word => shown.has(word))
  })
}

fn none_has(tab: BrowserTab, words: Str) -> Bool {
  finds(tab).all(find => not words_of(words).any(word => words_of(find).has(word)))
}

test "Enter finds the two elephants that have QUESTION and ANSWER, and picks those out" {
  tab = open_tab(cupcake_link)
  tab.type("Your words", "Question, ANSWER question")
  tab.press("enter")
  expect finds(tab)
    == ["answers question / answer quests ion", "answered question / answer quested ion"]
  expect said(tab) == "Found with QUESTION and ANSWER, on two legs. Those are all."
  expect tab.is_disabled("More")
  expect lower_texts(tab, ".found .mine") == ["question", "answer", "question", "answer"]
  expect legs_on_screen(tab, ".found li:first-child .picture") == "answer/s quest/ion"
}

test "BED and ROOM find the same six as ever, in the same order" {
  tab = open_tab(cupcake_link)
  look_for(tab, "bed room")
  six: List<Text> = [
    "bed/time play/room",
    "room/y water/bed",
    "pomp/om ro/bed",
    "room/ed b/lush",
    "bed/s ball/room",
    "room/ing com/bed",
  ]
  expect legs_of_finds(tab) == six
}

test "More shows the rest of its own search, whatever has been typed or opened since" {
  tab = open_tab(cupcake_link)
  look_for(tab, "happy birthday")
  needed =
    "Found with HAPPY and BIRTHDAY, on three legs. None stands on two, so three legs were needed."
  first = finds(tab)
  expect said(tab) == needed and first.size == 6 and all_have(tab, "happy birthday", 3)
  if each(false, true) {
    tab.type("Your words", "cat")
    tab.click("Open thistle, cascade, arrive, stripe")
    expect finds(tab) == first
  }

  tab.click("More")
  expect said(tab) == "{needed} Those are all." and tab.is_disabled("More")
  expect finds(tab).size == 6 and all_have(tab, "happy birthday", 3)
  twelve = Set.of(first + finds(tab))
  expect twelve.size == 12
  expect twelve.has("birthday towed unhappy / birth today unwed happy")
  expect twelve.has("soppy has birthday / so happy births day")
}

test "a new search starts over, and the order of its words doesn't matter" {
  tab = open_tab("/")
  look_for(tab, "cat dog")
  first = finds(tab)
  tab.click("More")
  expect said(tab) == "Found with CAT and DOG, on four legs. That's 12 so far."
  expect finds(tab).size == 6 and not finds(tab).any(find => first.has(find))
  look_for(tab, "dog cat")
  expect finds(tab) == first
}

test "it all works by the keyboard, and the last More leaves the focus on the elephants" {
  tab = open_tab(cupcake_link)
  tab.type("Your words", "cat dog")
  for key in ["enter", "tab", "tab", "tab"] { tab.press(key) }
  expect tab.is_focused("More")
  tab.press("enter")
  expect tab.is_disabled("More") and tab.is_focused(css("#found"))
  for key in ["tab", "enter"] { tab.press(key) }
  expect finds(tab)[0].starts_with("{marked(tab, ".standing.good").join(" ")} /")
}

test "searching and looking leave the draft and the herd alone" {
  tab = open_tab(cupcake_link)
  for field in ["Foot 1", "Top 2"] { tab.type(field, "") }
  tab.reload()
  look_for(tab, "love you")
  three: List<Text> = [
    "loved bayou / love bad you",
    "lover bayou / love bar you",
    "lovers bayou / love bars you",
  ]
  expect finds(tab).sorted() == three
  expect marked(tab, ".standing") == ["cup…", "…room"] and tab.is_disabled("Undo")

  her = "Open loved, bayou, which slides to love, bad, you"
  tab.click(her)
  tab.click("Slide")
  expect marked(tab, ".slid.good") == ["love", "bad", "you"] and finds(tab).sorted() == three
  expect leg_count(tab) == "3 legs"
  tab.click("Undo")
  expect marked(tab, ".standing") == ["cup…", "…room"] and finds(tab).sorted() == three

  tab.click(her)
  tab.click("Keep her")
  tab.reload()
  expect marked(tab, ".standing") == ["cup…", "…room"]
  expect kept_names(tab) == ["loved · bayou"]
  expect tab.value("Your words") == "" and finds(tab) == []
}

test "it says how many legs were needed, whether that's more or fewer" {
  tab = open_tab(slumber_link)
  look_for(tab, "cat dog mouse")
  expect said(tab)
    == "Found with CAT, DOG and MOUSE, on four legs. None stands on three, so four legs were needed."
  expect finds(tab).size == 6 and all_have(tab, "cat dog mouse", 4)
  look_for(tab, "godchild godlike suchlike")
  expect said(tab).contains("None stands on three, so two legs were needed.")
  expect all_have(tab, "godchild godlike suchlike", 2)
  tab.click("One leg more")
  tab.click("Find elephants")
  expect all_have(tab, "godchild godlike suchlike", 4)
}

test "a search that fails or is refused says why, and clears the earlier elephants" {
  set_time_limit(120s)
  tab = open_tab("/")
  for (words, why) in [
    ("elephant birthday", "No elephant can have ELEPHANT, even alone."),
    ("onyx cat elephant", "No elephant can have ONYX or ELEPHANT, even alone."),
    ("beeswax tornado", "BEESWAX and TORNADO don't fit together in any elephant."),
    ("birthdays café paris", "“birthdays”, “café” and “paris” are not listed."),
    ("cat dog hen fox", "That's too many words. Give up to three."),
    ("cat dog hen Xq", "That's too many words. Give up to three. “Xq” is not listed."),
    (" , ", "There are no words to look for. Give one, two or three."),
  ] {
    look_for(tab, "bamboo")
    expect all_have(tab, "bamboo", 4)
    look_for(tab, words)
    expect (said(tab), finds(tab)) == (why, [])
    expect not tab.is_visible("More")
  }

  look_for(tab, "tornado")
  expect all_have(tab, "tornado", 4)
}

test "six-legged elephants and a long word that isn't listed fit a phone" {
  set_time_limit(120s)
  tab = open_tab(pencil_link)
  tab.resize(360, 800)
  look_for_but_not(tab, "nimbus", each("", "birthday elephant mountain question umbrella children"))
  expect finds(tab).size == 6 and all_have(tab, "nimbus", 6)
  expect not tab.overflows_horizontally(css("html, .finder, .poster, .name"))
  tab.click("More")
  expect finds(tab).size == 6 and all_have(tab, "nimbus", 6)
  look_for_but_not(tab, "w".repeat(200), "m".repeat(200))
  expect not tab.overflows_horizontally(css("html, .finder"))
}

test "on a wide screen, the stage stays in view beside pieces that the finds have pushed down" {
  tab = open_tab("/")
  tab.resize(1280, 800)
  look_for(tab, "cat")
  tab.click("Foot 4")
  expect tab.bounding_box(css("main h1")).y < -100.0 and tab.bounding_box(css("#stage")).y >= 0.0
}

test "pressing listed words beside the pieces gathers up to three, and leaves the elephant alone" {
  set_time_limit(120s)
  tab = open_tab("/")
  for word in ["tomcat", "betray", "tomcat", "ray"] { tab.click(word) }
  no_room = "There's no room for POTATO. Your words can have up to three."
  expect tab.value("Your words") == "TOMCAT BETRAY RAY" and not tab.is_visible(no_room)
  tab.click("potato")
  expect tab.value("Your words") == "TOMCAT BETRAY RAY" and tab.is_visible(no_room)
  expect marked(tab, " .mine") == ["betray", "tomcat", "ray"]
  expect marked(tab, ".standing.good") == ["copycat", "tomato", "potter", "betray"]
  expect tab.is_disabled("Undo")
  tab.click("Find elephants")
  expect finds(tab).size == 6 and all_have(tab, "tomcat betray ray", 4)
}

test "just the words that are marked as listed can be pressed, in a draft too" {
  tab = open_tab("/")
  for (field, piece) in [("Top 2", "copy"), ("Foot 4", "")] { tab.type(field, piece) }
  expect marked(tab, " button") == ["potter", "copy", "potato", "better"]
  tab.press_in("better", "enter")
  expect tab.value("Your words") == "BETTER"
}

// On a phone, its keyboard would come up and cover the suggestions.
test "picking a suggestion after pressing a word doesn't put the focus in a field" {
  tab = open_tab("/")
  tab.click("tomcat")
  tab.click(css(".offered", text: "wild"))
  expect tab.value("Top 1") == "wild" and not tab.is_focused("Top 1")
}

test "a found elephant is shared and printed without the search, which another tab doesn't see" {
  set_time_limit(120s)
  (tab, other) = (open_tab(cupcake_link), open_tab("/"))
  look_for_but_not(tab, "love you", "bar")
  tab.click("Open loved, bayou, which slides to love, bad, you")
  tab.click("Copy a link")
  expect (tab.copied() else "").ends_with("/?trick=love-d.ba-you")
  wait(1s)
  expect finds(other) == [] and other.value("Top 1") == "copy"
  expect tab.is_visible(css(".found"))
    and tab.is_visible("But not")
    and other.value("But not") == ""
  tab.set_printing(true)
  expect not tab.is_visible(css(".found")) and not tab.is_visible("Your words")
  expect not tab.is_visible("But not") and not tab.is_visible(css(".report"))
  expect legs_on_screen(tab, ".printout .picture") == "love/d ba/you"
}

test "Enter in But not finds elephants without its words, and leaves the stage alone" {
  tab = open_tab("/")
  tab.type("Your words", "happy birthday")
  tab.press("tab")
  expect tab.is_focused("But not")
  tab.type("But not", "Unhappy, PUS unhappy")
  tab.press("enter")
  expect said(tab) == "Found with HAPPY and BIRTHDAY, but not UNHAPPY or PUS, on four legs."
  expect finds(tab).size == 6
    and all_have(tab, "happy birthday", 4)
    and none_has(tab, "unhappy pus")
  expect marked(tab, ".standing.good") == ["copycat", "tomato", "potter", "betray"]
  expect marked(tab, " .mine") == [] and tab.is_disabled("Undo")
}

test "an end can be left out, part of a leg doesn't count, and More keeps its own But not" {
  set_time_limit(120s)
  tab = open_tab("/")
  look_for(tab, "birthday")
  alone = finds(tab)
  expect alone.size == 6 and alone.all(find => find.contains("/ birth "))
  look_for_but_not(tab, "birthday", "birth day")
  tab.type("But not", "")
  var seen = List<Text>()
  for presses in 0..=3 {
    if presses > 0 { tab.click("More") }
    expect finds(tab).size == 6 and all_have(tab, "birthday", 4) and none_has(tab, "birth day")
    seen += finds(tab)
  }

  expect Set.of(seen).size == 24
  expect said(tab) == "Found with BIRTHDAY, but not BIRTH or DAY, on four legs. That's 24 so far."
  tab.click("Find elephants")
  expect finds(tab) == alone
}

test "a word of either pose leaves her out, and an empty But not changes nothing" {
  tab = open_tab("/")
  look_for(tab, "thank you")
  six: List<Text> = [
    "young lounge plank thinner / you long plunge thank inner",
    "younger stink thatch clubroom / you stinger thank clutch broom",
    "bayou yank thinly mainland / bay you thank mainly inland",
    "young stunk thanking silent / you stung thank sinking lent",
    "thanked flu youth sorely / thank fled you south rely",
    "youth forkful thank sunlight / you forth thankful sunk light",
  ]
  expect finds(tab) == six
  look_for_but_not(tab, "thank you", "lounge broom")
  expect finds(tab).size == 6 and all_have(tab, "thank you", 4) and none_has(tab, "lounge broom")
}

test "HAPPY and BIRTHDAY without UNHAPPY leave three, in the same order as ever" {
  tab = open_tab(slumber_link)
  look_for_but_not(tab, "happy birthday", "unhappy")
  expect said(tab)
    == "Found with HAPPY and BIRTHDAY, but not UNHAPPY, on three legs. Those are all."
  expect legs_of_finds(tab)
    == ["ha/ppy dri/ed birth/day", "so/ppy ha/s birth/day", "ha/ppy pu/s birth/day"]
}

test "an elephant that's left out doesn't count toward the legs, or toward those being all" {
  tab = open_tab(slumber_link)
  look_for_but_not(tab, "happy birthday", "unhappy pus dried")
  expect finds(tab) == ["soppy has birthday / so happy births day"]
  expect said(tab)
    == "Found with HAPPY and BIRTHDAY, but not UNHAPPY, PUS or DRIED, on three legs. Those are all."
  look_for_but_not(tab, "happy birthday", "unhappy day")
  expect finds(tab).size == 6
    and all_have(tab, "happy birthday", 4)
    and none_has(tab, "unhappy day")
  expect said(tab).ends_with("None like that stands on three, so four legs were needed.")
}

test "a But not that's refused or leaves none says why, and clears the earlier elephants" {
  set_time_limit(120s)
  tab = open_tab("/")
  for (words, but_not, why) in [
    ("happy birthday", "unhapy", "In “But not”, “unhapy” is not listed."),
    ("happy birthday", "Happy", "“Happy” is in both fields."),
    (
      "happy birthday",
      "cat dog hen fox owl bee ant",
      "“But not” has too many words. Give it up to six.",
    ),
    (
      "cat Xq",
      "Zq CAT",
      "“Xq” is not listed. In “But not”, “Zq” is not listed. “CAT” is in both fields.",
    ),
    (
      "beeswax",
      "bees cat",
      "Every elephant that has BEESWAX also has BEES or CAT, so none is left.",
    ),
    ("beeswax elephant", "bees", "No elephant can have ELEPHANT, even alone."),
  ] {
    look_for_but_not(tab, "happy birthday", "cat dog hen fox owl bee")
    expect all_have(tab, "happy birthday", 4)
    look_for_but_not(tab, words, but_not)
    expect (said(tab), finds(tab)) == (why, [])
    expect not tab.is_visible("More")
  }
}

test "But not doesn't affect the stage, the suggestions, Finish it or pressing a word" {
  set_time_limit(120s)
  tab = open_tab("/")
  look_for_but_not(tab, "", "tomcat wildcat")
  expect said(tab) == "There are no words to look for. Give one, two or three."
  tab.click("Slide")
  expect leg_count(tab) == "5 legs"
  tab.click("tomcat")
  expect (tab.value("Your words"), tab.value("But not")) == ("TOMCAT", "tomcat wildcat")
  tab.click(css(".offered", text: "wild"))
  expect marked(tab, ".standing.good") == ["wildcat", "tomato", "potter", "betray"]
  tab.type("Foot 4", "")
  tab.click("Finish it")
  expect marked(tab, ".standing.good")[0] == "wildcat" and marked(tab, ".slid.good").size == 5
  tab.reload()
  expect tab.value("But not") == ""
}

test "Your words takes ENERGIES" {
  tab = open_tab("/")
  tab.type("Your words", "energies")
  tab.press("enter")
  expect tab.has_text(css(".report"), "ENERGIES") and not tab.has_text(css(".report"), "not listed")
}
