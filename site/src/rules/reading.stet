// How the player's own words and marks space out an inscription. Nothing here knows the real words.
import ./division { is_division, run_together }

part lemmas/reading

// A word from the list, or else a single loose letter.
pub data Piece { text: Text, is_word: Bool }

// Whether the pieces spell the letters, and each is a listed word or a single letter.
pub spec fn is_laying(words: [Text], letters: [u8], pieces: [Piece]) -> Bool {
  run_together(pieces.map(piece => piece.text)) == letters and every piece in pieces {
    if piece.is_word { words.has(piece.text) and piece.text != "" } else { piece.text.size == 1 }
  }
}

pub spec fn count_loose(pieces: [Piece]) -> Int { pieces.count(piece => not piece.is_word) }

// Whether no mark falls inside any word of a row that's laid from `start`.
pub spec fn keeps_off(marks: [Size], start: Int, row: [Text]) -> Bool {
  every mark in marks {
    every index, word in row {
      not (0 < mark - start - run_together(row[..index]).size < word.size)
    }
  }
}

pub spec fn is_spacing(words: [Text], marks: [Size], letters: [u8], pieces: [Piece]) -> Bool {
  is_laying(words, letters, pieces) and keeps_off(marks, 0, pieces.map(piece => piece.text))
}

// Whether the words can cover every letter, with none of them across a mark.
pub spec fn can_cover(words: [Text], marks: [Size], letters: [u8]) -> Bool {
  any row: [Text] {
    is_division(words, letters, row) and keeps_off(marks, 0, row)
  }
}

// Lays the words over the letters, but never across a mark, so as to leave the fewest loose. Where
// that leaves a choice, it takes the longest word at the earliest place.
pub fn space_out(words: [Text], marks: [Size], letters: Str) -> List<Piece> {
  // No letter is ever lost, added or moved, and no word lies across a mark.
  claim is_spacing(words, marks, letters, result)

  // No other such way of laying the words leaves fewer letters loose.
  claim every other: [Piece] {
    if is_spacing(words, marks, letters, other) { count_loose(result) <= count_loose(other) }
  }

  // If the list can cover every letter, it does.
  claim can_cover(words, marks, letters) == every piece in result { piece.is_word }

  loose_from = fewest_loose(words, marks, letters)
  var pieces = List<Piece>(), at = 0
  while at < letters.size {
    invariant run_together(pieces.map(piece => piece.text)) == letters.bytes[..at]
    invariant count_loose(pieces) + loose_from[at] == loose_from[0]

    // Each piece fits where it's laid, so none of them so far has a mark inside it.
    invariant keeps_off(marks, 0, pieces.map(piece => piece.text))

    piece = next_piece(words, marks, letters, loose_from, at)
    proof keeps_off_with(marks, pieces.map(it => it.text), piece.text)
    at += piece.text.size
    pieces.push(piece)
  }

  prove every other: [Piece] {
    if is_spacing(words, marks, letters, other) { loose_from[0] <= count_loose(other) }
  } by {
    none_leaves_fewer(words, marks, letters, loose_from, 0, other)
  }

  prove every row: [Text] {
    if is_division(words, letters, row) and keeps_off(marks, 0, row) { loose_from[0] == 0 }
  } by {
    none_is_loose(words, marks, letters, loose_from, 0, row)
  }

  pieces
}

fn appears_at(word: Str, letters: [u8], at: Int) -> Bool {
  word != "" and letters[at..].starts_with(word)
}

fn fits(word: Str, marks: [Size], letters: [u8], at: Int) -> Bool {
  appears_at(word, letters, at) and not marks.any(mark => at < mark < at + word.size)
}

// Whether `fewest` is the best of the choices at `at`: to leave the letter loose, or lay some word.
spec fn is_best_choice(
  words: [Text],
  marks: [Size],
  letters: [u8],
  loose_from: [Size],
  at: Int,
  fewest: Int,
) -> Bool {
  0 <= at < letters.size
    and loose_from.size == letters.size + 1
    and fewest <= loose_from[at + 1] + 1
    and (every word in words {
      if fits(word, marks, letters, at) { fewest <= loose_from[at + word.size] }
    })
    and (fewest == loose_from[at + 1] + 1 or any word in words {
      fits(word, marks, letters, at) and fewest == loose_from[at + word.size]
    })
}

spec fn has_best_choices(words: [Text], marks: [Size], letters: [u8], loose_from: [Size]) -> Bool {
  loose_from.size == letters.size + 1
    and loose_from[letters.size] == 0
    and every at in 0..letters.size {
      is_best_choice(words, marks, letters, loose_from, at, loose_from[at])
    }
}

// For each position, the fewest letters that have to be left loose from there to the end.
fn fewest_loose(words: [Text], marks: [Size], letters: [u8]) -> List<Size> {
  claim has_best_choices(words, marks, letters, result)

  var loose_from = List.filled(letters.size + 1, Size(0))
  for at in reverse 0..letters.size {
    loose_from[at] = fewest_loose_at(words, marks, letters, loose_from, at)
  }

  loose_from
}

fn fewest_loose_at(
  words: [Text],
  marks: [Size],
  letters: [u8],
  loose_from: [Size],
  at: Int,
) -> Size {
  proved require 0 <= at < letters.size and loose_from.size == letters.size + 1
  claim is_best_choice(words, marks, letters, loose_from, at, result)

  var fewest: Size = loose_from[at + 1] + 1
  for tried, word in words {
    // It's the best choice among the words that have been tried.
    invariant is_best_choice(words[..tried], marks, letters, loose_from, at, fewest)

    if fits(word, marks, letters, at) { fewest = min(fewest, loose_from[at + word.size]) }
  }

  fewest
}

fn next_piece(words: [Text], marks: [Size], letters: Str, loose_from: [Size], at: Int) -> Piece {
  proved require 0 <= at < letters.size and loose_from.size == letters.size + 1
  proved require is_best_choice(words, marks, letters, loose_from, at, loose_from[at])
  claim fits(result.text, marks, letters, at)
  claim if result.is_word { words.has(result.text) } else { result.text.size == 1 }
  claim loose_from[at] == loose_from[at + result.text.size] + if result.is_word { 0 } else { 1 }

  best = words.filter(
    word => fits(word, marks, letters, at) and loose_from[at + word.size] == loose_from[at]
  )
  match best.max_by(word => word.size) {
    some(word) => Piece { text: word, is_word: true }
    none => Piece { text: letters[at..at + 1], is_word: false }
  }
}

// Every position at which the fragment appears, even where two appearances overlap.
pub fn appearances(fragment: Str, letters: Str) -> List<Int> {
  claim result == range_list(0, letters.size)
    .filter(at => fragment != "" and letters.bytes[at..].starts_with(fragment))

  var found = List<Int>()
  for at in 0..letters.size {
    if appears_at(fragment, letters, at) { found.push(at) }
  }

  found
}

// Whether the word appears, but only ever with a mark inside it.
pub fn is_always_split(word: Str, marks: [Size], letters: Str) -> Bool {
  spec places = appearances(word, letters)
  claim result
    == (not places.is_empty() and every at in places {
      any mark in marks { at < mark < at + word.size }
    })

  found = appearances(word, letters)
  not found.is_empty() and not found.any(at => fits(word, marks, letters, at))
}
