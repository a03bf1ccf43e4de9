part of division

// Whether the letters begin with this word, and the rest of them have a division.
spec fn can_lead(vocabulary: [Text], letters: [u8], word: Text) -> Bool {
  word != "" and letters.starts_with(word) and has_division(vocabulary, letters[word.size..])
}

// Whether the rest of the letters have a division, from some marked place at `start` or later.
spec fn leads_on(vocabulary: [Text], letters: [u8], is_marked: [Bool], start: Int) -> Bool {
  start >= 0 and is_marked.size == letters.size + 1 and any place in start..=letters.size {
    is_marked[place] and has_division(vocabulary, letters[place..])
  }
}

// Shows the prover a division, so that it knows there is one.
proof fn exhibit(vocabulary: [Text], letters: [u8], words: [Text]) {
  require is_division(vocabulary, letters, words) and letters.size <= Size.max_items()
  claim has_division(vocabulary, letters)

  no_more_words_than_letters(words)
}

proof fn no_more_words_than_letters(words: [Text]) {
  require every word in words { word != "" }
  claim words.size <= run_together(words).size
  claim every word in words { word.size <= run_together(words).size }

  if words.size > 0 { no_more_words_than_letters(words[..words.size - 1]) }
}

proof fn drop_first(vocabulary: [Text], letters: [u8], words: [Text]) {
  require is_division(vocabulary, letters, words) and words.size > 0
  claim letters.starts_with(words[0])
  claim is_division(vocabulary, letters[words[0].size..], words[1..])

  prove words == [words[0]] + words[1..]
}

proof fn put_first(vocabulary: [Text], letters: [u8], word: Text) {
  require vocabulary.has(word) and can_lead(vocabulary, letters, word)
  require letters.size <= Size.max_items()
  claim has_division(vocabulary, letters)

  prove every rest: [Text] {
    if is_division(vocabulary, letters[word.size..], rest) { has_division(vocabulary, letters) }
  } by {
    exhibit(vocabulary, letters, [word] + rest)
  }
}

// Letters have a division just when there are none, or some word can lead them.
pub proof fn some_word_leads(vocabulary: [Text], letters: [u8]) {
  require letters.size <= Size.max_items()
  claim has_division(vocabulary, letters)
    == (letters.is_empty() or any word in vocabulary { can_lead(vocabulary, letters, word) })

  prove every word in vocabulary {
    if can_lead(vocabulary, letters, word) { has_division(vocabulary, letters) }
  } by {
    put_first(vocabulary, letters, word)
  }

  prove every words: [Text] {
    if is_division(vocabulary, letters, words) and words.size > 0 {
      vocabulary.has(words[0]) and can_lead(vocabulary, letters, words[0])
    }
  } by {
    drop_first(vocabulary, letters, words)
  }
}

// If only one word can lead, and the rest has only one division, then so does the whole.
proof fn sole_first_word(vocabulary: [Text], letters: [u8], words: [Text]) {
  require is_division(vocabulary, letters, words) and words.size > 0
  require letters.starts_with(words[0])
  require is_sole_division(vocabulary, letters[words[0].size..], words[1..])
  require every word in vocabulary { word == words[0] or not can_lead(vocabulary, letters, word) }
  claim is_sole_division(vocabulary, letters, words)

  prove every other: [Text] {
    if is_division(vocabulary, letters, other) { other == words }
  } by {
    drop_first(vocabulary, letters, other)
  }
}

// The converse: if the whole has only one division, then no other word can lead, and the rest has
// only one too.
proof fn no_rival_parts(vocabulary: [Text], letters: [u8], words: [Text]) {
  require is_division(vocabulary, letters, words) and words.size > 0
  require letters.size <= Size.max_items()
  claim letters.starts_with(words[0])
  claim if is_sole_division(vocabulary, letters, words) {
    is_sole_division(vocabulary, letters[words[0].size..], words[1..])
      and every word in vocabulary { word == words[0] or not can_lead(vocabulary, letters, word) }
  }

  drop_first(vocabulary, letters, words)
  if not is_sole_division(vocabulary, letters, words) { return }
  prove every word in vocabulary {
    every rest: [Text] {
      if word != ""
          and letters.starts_with(word)
          and is_division(vocabulary, letters[word.size..], rest) {
        word == words[0] and rest == words[1..]
      }
    }
  } by {
    is_the_sole_one(vocabulary, letters, words, [word] + rest)
  }
}

proof fn is_the_sole_one(vocabulary: [Text], letters: [u8], words: [Text], other: [Text]) {
  require is_sole_division(vocabulary, letters, words) and is_division(vocabulary, letters, other)
  require letters.size <= Size.max_items()
  claim other == words

  no_more_words_than_letters(other)
}
