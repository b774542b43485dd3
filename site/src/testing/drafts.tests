// Short ways to write drafts and words in a test.
import ../draft { Draft }
import ../legs { Leg }
import ../notation
import ../trick { Trick }

// Builds a draft from text such as "cup/cake tea/", where the last foot is blank.
pub fn draft_of(text: Str) -> Draft {
  var legs = List<Leg>()
  for leg in text.words() {
    (top, foot) = leg.cut('/')
    legs.push(Leg { top, foot: foot else panic("a leg needs a slash") })
  }

  Draft { legs }
}

pub fn words_of(text: Str) -> List<Text> { text.words().list().map(word => "{word}") }

// Her standing words, and then her slid ones.
pub fn all_words(draft: Draft) -> List<Text> { draft.words_in(:standing) + draft.words_in(:slid) }

// A code is such as "cup-cake.tea-room".
pub fn trick_of(code: Str) -> Trick { notation.read_trick(code) else panic("{code} isn't a trick") }

pub fn codes_of(tricks: [Trick]) -> List<Text> { tricks.map(trick => notation.write(trick.draft)) }
