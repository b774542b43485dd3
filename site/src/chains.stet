// What the searches for a whole elephant share: the words along her chain of pieces.
import ./draft { Draft, Pose }
import ./joints { side_at }
import ./legs { Leg, Piece }

part proofs/chains

pub data Word { pose: Pose, text: Text }

// The word that the piece at `link` makes with the one before it. Past either end, a piece is "".
pub fn word_at(link: Int, before: Piece, piece: Piece) -> Word {
  match side_at(link) {
    :top => Word { pose: :slid, text: piece + before }
    :foot => Word { pose: :standing, text: before + piece }
  }
}

pub fn add_new(edit words: List<Word>, more: [Word]) {
  claim every word: Word { words.has(word) == ((old words).has(word) or more.has(word)) }

  for word in more {
    if not words.has(word) { words.push(word) }
  }
}

pub fn draft_from(chain: [Piece]) -> Draft {
  Draft {
    legs: List.filled_by(chain.size / 2, i => Leg { top: chain[2 * i], foot: chain[2 * i + 1] }),
  }
}
