// The inscription as the player's words and marks space it out, and which of the marks count.
import ./division { divides, has_division }
import ./reading { Piece, can_cover, count_loose, is_spacing, space_out }

pub type Spacing {
  pub readonly pieces: List<Piece>,

  // No word is laid across one of these.
  pub readonly marks_in_force: List<Size>,
  pub readonly are_marks_set_aside: Bool,
}

// Marks are set aside for a wrong list just as for the right one, since marks that gave way only to
// the real words would give those away.
pub fn Spacing.new(words: [Text], marks: [Size], letters: Str) -> Spacing {
  // They're all set aside just when the words cover the letters, but only by crossing a mark.
  claim result.are_marks_set_aside
    == (has_division(words, letters) and not can_cover(words, marks, letters))
  claim if result.are_marks_set_aside {
    result.marks_in_force.is_empty()
  } else {
    result.marks_in_force == marks
  }

  // It's this list on these letters, off the marks in force, and no such spacing leaves fewer
  // loose.
  claim is_spacing(words, result.marks_in_force, letters, result.pieces)
  claim every other: [Piece] {
    if is_spacing(words, result.marks_in_force, letters, other) {
      count_loose(result.pieces) <= count_loose(other)
    }
  }

  // No mark keeps a list from covering the stone.
  claim has_division(words, letters) == every piece in result.pieces { piece.is_word }

  pieces = space_out(words, marks, letters)
  if pieces.all(piece => piece.is_word) or not divides(words, letters) {
    Spacing { pieces, marks_in_force: marks, are_marks_set_aside: false }
  } else {
    Spacing { pieces: space_out(words, [], letters), marks_in_force: [], are_marks_set_aside: true }
  }
}

// The pieces' letters, which are the player's reading once none of them is loose.
pub fn Spacing.reading(self) -> List<Text> {
  claim result == @pieces.map(piece => piece.text)

  @pieces.map(piece => piece.text)
}

pub fn Spacing.uses_of(self, word: Str) -> Int {
  @pieces.count(piece => piece.is_word and piece.text == word)
}
