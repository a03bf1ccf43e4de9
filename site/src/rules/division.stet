// What it means for letters to divide into words, and the searches for a division and for a second.
part lemmas/division

pub spec fn run_together(words: [Text]) -> [u8] { words.flat_map(word => word.bytes) }

// A division is a row of known words that spells the letters exactly, with nothing left over.
pub spec fn is_division(vocabulary: [Text], letters: [u8], words: [Text]) -> Bool {
  run_together(words) == letters and every word in words { vocabulary.has(word) and word != "" }
}

pub spec fn has_division(vocabulary: [Text], letters: [u8]) -> Bool {
  any words: [Text] { is_division(vocabulary, letters, words) }
}

pub fn divides(vocabulary: [Text], letters: [u8]) -> Bool {
  claim result == has_division(vocabulary, letters)

  // Taking the longest word first can lead to a dead end, so this marks every place that a row of
  // words can reach. Most places are never reached, and no word is tried at those.
  var is_reached = List.filled(letters.size + 1, false)
  is_reached[0] = true
  for at in 0..letters.size {
    // The letters divide just when the rest of them do, from some place that's still to be tried.
    invariant has_division(vocabulary, letters) == leads_on(vocabulary, letters, is_reached, at)

    if not is_reached[at] { continue }
    rest = letters[at..]
    spec before = is_reached
    proof some_word_leads(vocabulary, rest)
    for tried, word in vocabulary {
      invariant every place in 0..=letters.size {
        is_reached[place]
          == (before[place] or any earlier in vocabulary[..tried] {
            rest.starts_with(earlier) and place == at + earlier.size
          })
      }

      if rest.starts_with(word) { is_reached[at + word.size] = true }
    }
  }

  is_reached[letters.size]
}

pub spec fn is_sole_division(vocabulary: [Text], letters: [u8], words: [Text]) -> Bool {
  is_division(vocabulary, letters, words) and every other: [Text] {
    if is_division(vocabulary, letters, other) { other == words }
  }
}

// Whether the letters have a division other than `words`. A rival has to part from it somewhere, by
// taking a different word after which the rest still divides.
pub fn has_rival(vocabulary: [Text], letters: [u8], words: [Text]) -> Bool {
  proved require is_division(vocabulary, letters, words) and not vocabulary.has("")
  claim result == not is_sole_division(vocabulary, letters, words)

  if words.is_empty() { return false }

  parts_here = vocabulary.any(
    word => word != words[0]
      and letters.starts_with(word)
      and divides(vocabulary, letters[word.size..])
  )
  if parts_here or has_rival(vocabulary, letters[words[0].size..], words[1..]) {
    proof no_rival_parts(vocabulary, letters, words)
    return true
  }

  proof sole_first_word(vocabulary, letters, words)
  false
}
