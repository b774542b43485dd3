// The picture's measurements. The cut runs along y = 0, and the first leg stands on x = 0.
import ./draft { Draft, Spot }
import ./legs { Side }

// Legs are this far apart, so it's also how far the strip slides.
pub const stride = 84
pub const half_leg = 31

const letter_height = 34

// This leaves room for the beads that run along the cut.
const clearance = 10

pub fn place_x(place: Int) -> Int { place * stride }

// Both pieces of a leg are set against the cut, so that they read as one word whatever their sizes.
pub fn letter_y(side: Side, index: Int, piece_size: Int) -> Int {
  row = if side == :top { index - piece_size } else { index }
  gap = if side == :top { -clearance } else { clearance }
  gap + row * letter_height + letter_height / 2
}

// How far a piece reaches from the cut, with room for a hip or for toes beyond its letters.
pub fn piece_length(piece_size: Int) -> Int { clearance + max(piece_size, 2) * letter_height + 24 }

// The part of the plane that's shown, and the height of the floor in it.
pub data Frame { left: Int, top: Int, width: Int, height: Int, floor: Int }

pub fn frame_for(draft: Draft) -> Frame {
  // Most feet have up to four letters, so the floor seldom moves while someone is typing.
  longest_foot = max(4, draft.legs.map(leg => leg.foot.size).max() else 0)
  floor = piece_length(longest_foot) + 24
  (left, top) = (-170, -415)
  right = place_x(draft.legs.size) + 375
  Frame { left, top, width: right - left, height: floor + 62 - top, floor }
}

// The picture is drawn as large as will fit its box, in the middle of it.
pub fn Frame.scale_in(self, box_width: F64, box_height: F64) -> F64 {
  min(box_width / F64(@width), box_height / F64(@height))
}

// The piece that's drawn at a point, which is measured from the middle of the frame, when the strip
// has gone `slid_by` to the right.
pub fn spot_at(draft: Draft, slid_by: F64, across: F64, down: F64) -> Spot? {
  frame = frame_for(draft)
  y = down + F64(frame.top) + F64(frame.height) / 2.0
  side: Side = if y < 0.0 { :top } else { :foot }
  x = across + F64(frame.left) + F64(frame.width) / 2.0 - if side == :foot { slid_by } else { 0.0 }
  draft.spots().first_where(spot => {
    is_in_column = (x - F64(place_x(spot.leg))).abs() <= F64(stride) / 2.0
    spot.side == side and is_in_column and y.abs() <= F64(piece_length(draft.piece_at(spot).size))
  })
}
