// Every way to cut every listed word, arranged for searching.
//
// An elephant's pieces form a chain: the first top, its foot, the second top, its foot, and so on.
// Each piece makes a word with the one before it in one pose, and the one after it in the other.
import ./draft { Draft }
import ./legs { Piece, Side }
import ./lexicon

// Pieces go by number here, since a search looks at each of some 70,000 joints many times.
pub data Joint { partner: Size, dullness: Int }

pub type Joints {
  pub readonly pieces: List<Piece> = [],
  numbers: Map<Text, Size> = Map(),
  feet_under: List<List<Joint>> = [],
  tops_over: List<List<Joint>> = [],
  // These are the pieces that are words by themselves, and so can end the chain.
  pub readonly ends: List<Joint> = [],
}

pub fn Joints.new() -> Joints {
  var joints = Joints {}
  for word in lexicon.words {
    for cut in 1..word.size { joints.add(word, cut) }
  }

  for number, piece in copy joints.pieces {
    if lexicon.is_listed(piece) {
      joints.ends.push(Joint { partner: number, dullness: word_dullness(piece) })
    }
  }

  joints
}

fn Joints.add(edit self, word: Str, cut: Size) {
  (top, foot) = (word[..cut], word[cut..])
  (top_number, foot_number) = (@register(top), @register(foot))
  dullness = word_dullness(word) + piece_dullness(top) + piece_dullness(foot)
  @feet_under[top_number].push(Joint { partner: foot_number, dullness })
  @tops_over[foot_number].push(Joint { partner: top_number, dullness })
}

fn Joints.register(edit self, piece: Str) -> Size {
  if @numbers.get(piece) is some(number) { return number }
  number = @pieces.size
  @numbers[piece] = number
  @pieces.push(piece)
  @feet_under.push([])
  @tops_over.push([])
  number
}

pub fn Joints.number_of(self, piece: Str) -> Size? { @numbers.get(piece) }

// The pieces that make a word with this one, when this one is on the given side of the cut.
pub fn Joints.partners(self, number: Size, side: Side) -> [Joint] {
  if side == :top { @feet_under[number][..] } else { @tops_over[number][..] }
}

// Dullness only decides what's offered first. A word is dull if it's tiny or is only a plural or
// the like, and a piece is dull if it's so common that it would fit almost anywhere.
fn word_dullness(word: Str) -> Int {
  if word.size <= 2 or not lexicon.is_headword(word) { 6 } else if word.size == 3 { 1 } else { 0 }
}

fn piece_dullness(piece: Str) -> Int {
  match piece {
    "ed" | "er" | "ing" | "ly" | "ful" | "less" | "ness" | "re" | "un" => 2
    else => if piece.size == 1 { 4 } else if piece.size == 2 { 1 } else { 0 }
  }
}

pub fn chain_of(draft: Draft) -> List<Piece> { draft.legs.flat_map(leg => [leg.top, leg.foot]) }

pub fn side_at(link: Int) -> Side {
  if link % 2 == 0 { :top } else { :foot }
}
