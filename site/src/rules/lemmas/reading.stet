part of reading

// Whichever piece is laid first was one of the choices, so no laying beats the best of them.
proof fn none_leaves_fewer(
  words: [Text],
  marks: [Size],
  letters: [u8],
  loose_from: [Size],
  at: Int,
  pieces: [Piece],
) {
  require has_best_choices(words, marks, letters, loose_from) and 0 <= at <= letters.size
  require is_laying(words, letters[at..], pieces)
  require keeps_off(marks, at, pieces.map(piece => piece.text))
  claim loose_from[at] <= count_loose(pieces)

  if pieces.size == 0 { return }
  prove pieces == [pieces[0]] + pieces[1..]
  none_leaves_fewer(words, marks, letters, loose_from, at + pieces[0].text.size, pieces[1..])
}

// In the same way, a row of words that covers the letters leaves none to be loose.
proof fn none_is_loose(
  words: [Text],
  marks: [Size],
  letters: [u8],
  loose_from: [Size],
  at: Int,
  row: [Text],
) {
  require has_best_choices(words, marks, letters, loose_from) and 0 <= at <= letters.size
  require is_division(words, letters[at..], row) and keeps_off(marks, at, row)
  claim loose_from[at] == 0

  if row.size == 0 { return }
  prove row == [row[0]] + row[1..]
  none_is_loose(words, marks, letters, loose_from, at + row[0].size, row[1..])
}

// A row still keeps off the marks when a word with none inside it is laid after it.
proof fn keeps_off_with(marks: [Size], row: [Text], word: Text) {
  require keeps_off(marks, 0, row)
  require every mark in marks { not (0 < mark - run_together(row).size < word.size) }
  claim keeps_off(marks, 0, row + [word])
}
