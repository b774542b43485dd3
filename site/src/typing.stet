// What becomes of the text that's typed for a piece, and what the player has to be told of that.
import ./legs { Piece, longest_piece }

spec fn is_letters(text: Str) -> Bool {
  every letter in text.bytes { letter is 'a'..='z' }
}

// Turns whatever was typed into a piece, by dropping all but its first few letters from a to z.
pub fn piece_from(typed: Str) -> Piece {
  claim is_letters(result)
  claim if is_letters(typed) and typed.size <= longest_piece { result == typed }
  claim result.size == min(letter_count(typed), longest_piece)

  var piece = ""
  for letter in typed.lower_ascii().bytes {
    if letter is 'a'..='z' and piece.size < longest_piece { piece.push(letter) }
  }

  piece
}

fn letter_count(typed: Str) -> Int { typed.lower_ascii().bytes.count(byte => byte is 'a'..='z') }

// Which of a piece's two limits some typing has met. A space is dropped too, but is no loss.
pub data LimitsMet { alphabet: Bool = false, length: Bool = false }

fn limits_met_by(typed: Str) -> LimitsMet {
  claim result.length == (piece_from(typed).size < letter_count(typed))

  LimitsMet {
    alphabet: typed.chars.any(char => char is not 'a'..='z' | 'A'..='Z' and not char.is_space()),
    length: letter_count(typed) > longest_piece,
  }
}

// The limits to tell of once the field for `piece` holds `typed`. The earlier ones stay while the
// piece is added to, since the rest of a word is typed too soon for a notice to have been read.
pub fn LimitsMet.after_typing(self, piece: Piece, typed: Str) -> LimitsMet {
  met = limits_met_by(typed)
  if not adds_to(piece, typed) { return met }
  LimitsMet { alphabet: @alphabet or met.alphabet, length: @length or met.length }
}

// Whether all of a piece is still there, with whatever else was typed in one place.
fn adds_to(piece: Piece, typed: Str) -> Bool {
  for at in 0..=piece.size {
    if typed.strip_prefix(piece[..at]) is some(rest) and rest.ends_with(piece[at..]) { return true }
  }

  false
}
