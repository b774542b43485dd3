// Short ways to write drafts and words in a test.
import ../draft { Draft }
import ../legs { Leg }

// Builds a draft from text such as "cup/cake tea/", where the last foot is blank.
pub fn draft_of(text: Str) -> Draft {
  var legs = List<Leg>()
  for leg in text.words() {
    (top, foot) = leg.cut('/')
    legs.push(Leg { top, foot: foot else panic("a leg needs a slash") })
  }

  Draft { legs }
}
