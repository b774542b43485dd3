// Every way to cut every listed word, arranged for searching.
import ./legs { Piece, Side }
import ./lexicon

pub const most_dullness = 14
type Dullness = Int where 0 <= it <= most_dullness

// Pieces go by number here, since a search looks at each of some 170,000 joints many times.
pub data Joint { partner: Size, dullness: Dullness }

pub spec fn offers(choices: [Joint], number: Size?) -> Bool {
  number is some(wanted) and any joint in choices { joint.partner == wanted }
}

// Nothing is missing, so a search that tries all of these has tried everything.
pub type Joints {
  cuts: Cuts,
  // These are the pieces that are words by themselves, and so can end the chain.
  pub readonly ends: List<Joint>,
}
  claim every word in lexicon.words { @cuts.has_all_of(word) }
  claim every number, piece in @cuts.pieces {
    if lexicon.is_listed(piece) { offers(@ends, number) }
  }

pub fn Joints.new() -> Joints {
  var cuts = Cuts {}
  for word in lexicon.words { cuts.add_word(word) }

  var ends = List<Joint>()
  for number, piece in cuts.pieces {
    if lexicon.is_listed(piece) {
      ends.push(Joint { partner: number, dullness: word_dullness(piece) })
    }
  }

  Joints { cuts, ends }
}

pub fn Joints.pieces(self) -> read List<Piece> { @cuts.pieces }

pub fn Joints.number_of(self, piece: Str) -> Size? { @cuts.numbers.get(piece) }

// The pieces that make a word with this one, when this one is on the given side of the cut.
pub fn Joints.partners(self, number: Size, side: Side) -> [Joint] {
  if side == :top { @cuts.feet_under[number][..] } else { @cuts.tops_over[number][..] }
}

// Two pieces that make a word each have a number, and each is among the other's partners.
pub proof fn are_partners(joints: Joints, top: Piece, foot: Piece) {
  require top != "" and foot != "" and lexicon.is_listed(top + foot)
  claim joints.number_of(top) is some(number)
    and offers(joints.partners(number, :top), joints.number_of(foot))
  claim joints.number_of(foot) is some(number)
    and offers(joints.partners(number, :foot), joints.number_of(top))

  prove joints.cuts.joins(top, foot)
}

type Cuts {
  pieces: List<Piece> = [],
  numbers: Map<Text, Size> = Map(),
  feet_under: List<List<Joint>> = [],
  tops_over: List<List<Joint>> = [],
}
  claim @feet_under.size == @pieces.size and @tops_over.size == @pieces.size
  claim every piece, number in @numbers { number < @pieces.size and @pieces[number] == piece }
  claim every number, piece in @pieces { @numbers.get(piece) == number }

spec fn Cuts.joins(self, top: Str, foot: Str) -> Bool {
  upper = @numbers.get(top) else return false
  lower = @numbers.get(foot) else return false
  offers(@feet_under[upper], lower) and offers(@tops_over[lower], upper)
}

spec fn Cuts.has_all_of(self, word: Str) -> Bool {
  every top: Piece {
    every foot: Piece {
      if top != "" and foot != "" and top + foot == word { @joins(top, foot) }
    }
  }
}

spec fn Cuts.includes(self, earlier: Cuts) -> Bool {
  every top: Piece {
    every foot: Piece {
      if earlier.joins(top, foot) { @joins(top, foot) }
    }
  }
}

fn Cuts.add_word(edit self, word: Str) {
  claim @has_all_of(word) and @includes(old self)

  for cut in 1..word.size {
    invariant every top: Piece {
      every foot: Piece {
        if 0 < top.size < cut and top + foot == word { @joins(top, foot) }
      }
    }

    (top, foot) = (word[..cut], word[cut..])
    @add(top, foot, cut_dullness(word, cut))
  }
}

fn Cuts.add(edit self, top: Str, foot: Str, dullness: Dullness) {
  claim @joins(top, foot) and @includes(old self)

  (top_number, foot_number) = (@register(top), @register(foot))
  @feet_under[top_number].push(Joint { partner: foot_number, dullness })
  @tops_over[foot_number].push(Joint { partner: top_number, dullness })
}

fn Cuts.register(edit self, piece: Str) -> Size {
  if @numbers.get(piece) is some(number) { return number }
  number = @pieces.size
  @numbers[piece] = number
  @pieces.push(piece)
  @feet_under.push([])
  @tops_over.push([])
  number
}

// Dullness only decides what's offered first. A word is dull if it's tiny or is only a plural or
// the like, and a piece is dull if it's so common that it would fit almost anywhere.
pub fn cut_dullness(word: Str, cut: Size) -> Dullness {
  word_dullness(word) + piece_dullness(word[..cut]) + piece_dullness(word[cut..])
}

pub fn word_dullness(word: Str) -> Int {
  if word.size <= 2 or not lexicon.is_headword(word) { 6 } else if word.size == 3 { 1 } else { 0 }
}

fn piece_dullness(piece: Str) -> Int {
  match piece {
    "ed" | "er" | "ing" | "ly" | "ful" | "less" | "ness" | "re" | "un" => 2
    else => if piece.size == 1 { 4 } else if piece.size == 2 { 1 } else { 0 }
  }
}
