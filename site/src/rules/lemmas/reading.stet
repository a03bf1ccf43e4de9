part of reading

// Whichever piece is laid first was one of the choices, so no laying beats the best of them.
proof fn none_leaves_fewer(
  words: [Text],
  marks: [Size],
  letters: [u8],
  loose_from: [Size],
  at: Int,
  pieces: [Piece],
) {
  require has_best_choices(words, marks, letters, loose_from) and 0 <= at <= letters.size
  require is_laying(words, letters[at..], pieces)
  require keeps_off(marks, at, pieces.map(piece => piece.text))
  claim loose_from[at] <= count_loose(pieces)

  if pieces.size == 0 { return }
  prove pieces == [pieces[0]] + pieces[1..]
  none_leaves_fewer(words, marks, letters, loose_from, at + pieces[0].text.size, pieces[1..])
}
