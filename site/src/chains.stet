// An elephant's pieces form a chain: the first top, its foot, the second top, its foot, and so on.
// Each piece makes a word with the one before it in one pose, and the one after it in the other.
// A position along the chain is a link.
import ./draft { Draft, Pose }
import ./legs { Leg, Piece, Side }

part proofs/chains

pub fn side_at(link: Int) -> Side {
  if link % 2 == 0 { :top } else { :foot }
}

pub fn chain_of(draft: Draft) -> List<Piece> {
  List.filled_by(2 * draft.legs.size, link => draft.legs[link / 2].piece(side_at(link)))
}

pub fn draft_from(chain: [Piece]) -> Draft {
  Draft {
    legs: List.filled_by(chain.size / 2, i => Leg { top: chain[2 * i], foot: chain[2 * i + 1] }),
  }
}

pub data Word { pose: Pose, text: Text }

// The word that the piece at `link` makes with the one before it. Past either end, a piece is "".
pub fn word_at(link: Int, before: Piece, piece: Piece) -> Word {
  match side_at(link) {
    :top => Word { pose: :slid, text: piece + before }
    :foot => Word { pose: :standing, text: before + piece }
  }
}

pub fn add_new(edit words: List<Word>, more: [Word]) {
  claim every word: Word { words.has(word) == ((old words).has(word) or more.has(word)) }

  for word in more {
    if not words.has(word) { words.push(word) }
  }
}
