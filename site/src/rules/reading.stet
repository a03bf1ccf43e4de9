// How the player's own word list spaces out an inscription. Nothing here knows the real words.
import ./division { has_division, run_together }

part lemmas/reading

// A word from the list, or else a single loose letter.
pub data Piece { text: Text, is_word: Bool }

// Whether the pieces spell the letters, and each is a listed word or a single letter.
pub spec fn is_laying(words: [Text], letters: [u8], pieces: [Piece]) -> Bool {
  run_together(pieces.map(piece => piece.text)) == letters and every piece in pieces {
    if piece.is_word { words.has(piece.text) and piece.text != "" } else { piece.text.size == 1 }
  }
}

pub spec fn count_loose(pieces: [Piece]) -> Int { pieces.count(piece => not piece.is_word) }

// Lays the words over the letters so as to leave the fewest loose. Where that leaves a choice, it
// takes the longest word at the earliest place.
pub fn space_out(words: [Text], letters: Str) -> List<Piece> {
  // No letter is ever lost, added or moved.
  claim is_laying(words, letters, result)

  // No other way of laying the words leaves fewer letters loose.
  claim every other: [Piece] {
    if is_laying(words, letters, other) { count_loose(result) <= count_loose(other) }
  }

  // If the list can cover every letter, it does.
  claim if has_division(words, letters) {
    every piece in result { piece.is_word }
  }

  loose_from = fewest_loose(words, letters)
  var pieces = List<Piece>(), at = 0
  while at < letters.size {
    invariant run_together(pieces.map(piece => piece.text)) == letters.bytes[..at]
    invariant count_loose(pieces) + loose_from[at] == loose_from[0]

    piece = next_piece(words, letters, loose_from, at)
    at += piece.text.size
    pieces.push(piece)
  }

  prove every other: [Piece] {
    if is_laying(words, letters, other) { loose_from[0] <= count_loose(other) }
  } by {
    none_leaves_fewer(words, letters, loose_from, 0, other)
  }

  pieces
}

fn fits(word: Str, letters: [u8], at: Int) -> Bool {
  word != "" and letters[at..].starts_with(word)
}

spec fn is_zero_where_divisible(
  words: [Text],
  letters: [u8],
  loose_from: [Size],
  start: Int,
) -> Bool {
  start >= 0 and loose_from.size == letters.size + 1 and every at in start..=letters.size {
    (loose_from[at] == 0) == has_division(words, letters[at..])
  }
}

// Whether `fewest` is the best of the choices at `at`: to leave the letter loose, or lay some word.
spec fn is_best_choice(
  words: [Text],
  letters: [u8],
  loose_from: [Size],
  at: Int,
  fewest: Int,
) -> Bool {
  0 <= at < letters.size
    and loose_from.size == letters.size + 1
    and fewest <= loose_from[at + 1] + 1
    and (every word in words {
      if fits(word, letters, at) { fewest <= loose_from[at + word.size] }
    })
    and (fewest == loose_from[at + 1] + 1 or any word in words {
      fits(word, letters, at) and fewest == loose_from[at + word.size]
    })
}

spec fn has_best_choices(words: [Text], letters: [u8], loose_from: [Size], start: Int) -> Bool {
  start >= 0
    and loose_from.size == letters.size + 1
    and loose_from[letters.size] == 0
    and every at in start..letters.size {
      is_best_choice(words, letters, loose_from, at, loose_from[at])
    }
}

// For each position, the fewest letters that have to be left loose from there to the end.
fn fewest_loose(words: [Text], letters: [u8]) -> List<Size> {
  claim is_zero_where_divisible(words, letters, result, 0)
  claim has_best_choices(words, letters, result, 0)

  var loose_from = List.filled(letters.size + 1, Size(0))
  proof division.some_word_leads(words, letters[letters.size..])
  for at in reverse 0..letters.size {
    loose_from[at] = fewest_loose_at(words, letters, loose_from, at)
  }

  loose_from
}

fn fewest_loose_at(words: [Text], letters: [u8], loose_from: [Size], at: Int) -> Size {
  proved require 0 <= at < letters.size
    and is_zero_where_divisible(words, letters, loose_from, at + 1)
  claim (result == 0) == has_division(words, letters[at..])
  claim is_best_choice(words, letters, loose_from, at, result)

  proof division.some_word_leads(words, letters[at..])
  var fewest: Size = loose_from[at + 1] + 1
  for tried, word in words {
    invariant (fewest == 0) == any earlier in words[..tried] {
      fits(earlier, letters, at) and loose_from[at + earlier.size] == 0
    }

    // It's the best choice among the words that have been tried.
    invariant is_best_choice(words[..tried], letters, loose_from, at, fewest)

    if fits(word, letters, at) { fewest = min(fewest, loose_from[at + word.size]) }
  }

  fewest
}

fn next_piece(words: [Text], letters: Str, loose_from: [Size], at: Int) -> Piece {
  proved require 0 <= at < letters.size and is_zero_where_divisible(words, letters, loose_from, 0)
  proved require is_best_choice(words, letters, loose_from, at, loose_from[at])
  claim fits(result.text, letters, at)
  claim if result.is_word { words.has(result.text) } else { result.text.size == 1 }
  claim loose_from[at] == loose_from[at + result.text.size] + if result.is_word { 0 } else { 1 }
  claim if loose_from[at] == 0 { result.is_word and loose_from[at + result.text.size] == 0 }

  best =
    words.filter(word => fits(word, letters, at) and loose_from[at + word.size] == loose_from[at])
  match best.max_by(word => word.size) {
    some(word) => Piece { text: word, is_word: true }
    none => Piece { text: letters[at..at + 1], is_word: false }
  }
}

// Every position at which the fragment appears, even where two appearances overlap.
pub fn appearances(fragment: Str, letters: Str) -> List<Int> {
  claim result == range_list(0, letters.size)
    .filter(at => fragment != "" and letters.bytes[at..].starts_with(fragment))

  var found = List<Int>()
  for at in 0..letters.size {
    if fits(fragment, letters, at) { found.push(at) }
  }

  found
}
