// What the player's own findings say about a listed word. None of it tells them anything that they
// couldn't work out from the rules and the answers that they've paid for.
import ./division { divides }
import ./notebook { Notebook }
import ./reading { Piece }
import ./stone { Stone }

pub table Evidence | is_against: Bool | note: Str {
  on_shard         | false            | "found on a shard"
  refused          | true             | "he said no"
  compound         | true             | "made of your other words"
  unused           | true             | "crowded out by other words"
  used_once        | true             | "real words appear twice"
  accepted         | false            | "he said yes"
  unasked          | false            | "not asked"
}

pub fn uses_of(word: Str, pieces: [Piece]) -> Int {
  pieces.count(piece => piece.is_word and piece.text == word)
}

pub fn evidence_on(word: Str, pieces: [Piece], notes: Notebook, stone: Stone) -> Evidence {
  // A note never puts words in his mouth, and never hides that he said no.
  claim (result == :on_shard) == any shard in notes.shards { shard == word }
  claim if result == :accepted { notes.has_asked(stone, word) and stone.can_divide(word) }
  claim if result == :unasked { not notes.has_asked(stone, word) }
  claim if result != :on_shard {
    (result == :refused) == (notes.has_asked(stone, word) and not stone.can_divide(word))
  }

  if notes.shards.any(shard => shard == word) { return :on_shard }
  answer = notes.recall(stone, word)
  if answer == false { return :refused }

  // If a real word divided into others, the inscription would have a second division.
  if divides(notes.pencil.words().filter(other => other != word), word) { return :compound }
  match uses_of(word, pieces) {
    0 => :unused
    1 => :used_once
    else => if answer == true { :accepted } else { :unasked }
  }
}
