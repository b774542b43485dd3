// A draft as one short text, such as "cup-cake.tea-room", for links and for the browser's storage.
import ./draft { Draft, fewest_legs, most_legs }
import ./legs { Leg, Piece }
import ./trick { Trick }
import ./typing { piece_from }

pub fn write(draft: Draft) -> Text { draft.legs.map(leg => "{leg.top}-{leg.foot}").join(".") }

pub fn read(text: Str) -> Draft? {
  var legs = List<Leg>()
  for leg in text.split('.') {
    (top, foot) = leg.cut('-')
    legs.push(Leg { top: try read_piece(top), foot: try read_piece(try foot) })
  }

  if fewest_legs <= legs.size <= most_legs { Draft { legs } } else { none }
}

fn read_piece(text: Str) -> Piece? {
  piece = piece_from(text)
  if piece == text { piece } else { none }
}

pub fn read_trick(text: Str) -> Trick? { Trick.of(try read(text)) }
