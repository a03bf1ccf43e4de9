// What it means for letters to divide into words, and the search for a division.
part lemmas/division

pub spec fn run_together(words: [Text]) -> [u8] { words.flat_map(word => word.bytes) }

// A division is a row of known words that spells the letters exactly, with nothing left over.
pub spec fn is_division(vocabulary: [Text], letters: [u8], words: [Text]) -> Bool {
  run_together(words) == letters and every word in words { vocabulary.has(word) and word != "" }
}

pub spec fn has_division(vocabulary: [Text], letters: [u8]) -> Bool {
  any words: [Text] { is_division(vocabulary, letters, words) }
}

pub fn divides(vocabulary: [Text], letters: [u8]) -> Bool {
  claim result == has_division(vocabulary, letters)

  // Taking the longest word first can lead to a dead end, so this works back from the last letter.
  var divides_from = List.filled(letters.size + 1, true)
  proof some_word_leads(vocabulary, letters[letters.size..])
  for at in reverse 0..letters.size {
    invariant divides_from.size == letters.size + 1
    invariant every later in at + 1..=letters.size {
      divides_from[later] == has_division(vocabulary, letters[later..])
    }

    proof some_word_leads(vocabulary, letters[at..])
    divides_from[at] = vocabulary.any(
      word => word != "" and letters[at..].starts_with(word) and divides_from[at + word.size]
    )
  }

  divides_from[0]
}
