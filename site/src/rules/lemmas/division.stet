part of division

// Whether the letters begin with this word, and the rest of them have a division.
spec fn can_lead(vocabulary: [Text], letters: [u8], word: Text) -> Bool {
  word != "" and letters.starts_with(word) and has_division(vocabulary, letters[word.size..])
}

// Whether the rest of the letters have a division, from some marked place at `start` or later.
spec fn leads_on(vocabulary: [Text], letters: [u8], is_marked: [Bool], start: Int) -> Bool {
  start >= 0 and is_marked.size == letters.size + 1 and any place in start..=letters.size {
    is_marked[place] and has_division(vocabulary, letters[place..])
  }
}

// Shows the prover a division, so that it knows there is one.
proof fn exhibit(vocabulary: [Text], letters: [u8], words: [Text]) {
  require is_division(vocabulary, letters, words) and letters.size <= Size.max_items()
  claim has_division(vocabulary, letters)

  no_more_words_than_letters(words)
}

proof fn no_more_words_than_letters(words: [Text]) {
  require every word in words { word != "" }
  claim words.size <= run_together(words).size
  claim every word in words { word.size <= run_together(words).size }

  if words.size > 0 { no_more_words_than_letters(words[..words.size - 1]) }
}

proof fn drop_first(vocabulary: [Text], letters: [u8], words: [Text]) {
  require is_division(vocabulary, letters, words) and words.size > 0
  claim letters.starts_with(words[0])
  claim is_division(vocabulary, letters[words[0].size..], words[1..])

  prove words == [words[0]] + words[1..]
}

proof fn put_first(vocabulary: [Text], letters: [u8], word: Text) {
  require vocabulary.has(word) and can_lead(vocabulary, letters, word)
  require letters.size <= Size.max_items()
  claim has_division(vocabulary, letters)

  prove every rest: [Text] {
    if is_division(vocabulary, letters[word.size..], rest) { has_division(vocabulary, letters) }
  } by {
    exhibit(vocabulary, letters, [word] + rest)
  }
}

// Letters have a division just when there are none, or some word can lead them.
pub proof fn some_word_leads(vocabulary: [Text], letters: [u8]) {
  require letters.size <= Size.max_items()
  claim has_division(vocabulary, letters)
    == (letters.is_empty() or any word in vocabulary { can_lead(vocabulary, letters, word) })

  prove every word in vocabulary {
    if can_lead(vocabulary, letters, word) { has_division(vocabulary, letters) }
  } by {
    put_first(vocabulary, letters, word)
  }

  prove every words: [Text] {
    if is_division(vocabulary, letters, words) and words.size > 0 {
      vocabulary.has(words[0]) and can_lead(vocabulary, letters, words[0])
    }
  } by {
    drop_first(vocabulary, letters, words)
  }
}

// If only one word can lead, and the rest has only one division, then so does the whole.
proof fn sole_first_word(vocabulary: [Text], letters: [u8], words: [Text]) {
  require is_division(vocabulary, letters, words) and words.size > 0
  require letters.starts_with(words[0])
  require is_sole_division(vocabulary, letters[words[0].size..], words[1..])
  require every word in vocabulary { word == words[0] or not can_lead(vocabulary, letters, word) }
  claim is_sole_division(vocabulary, letters, words)

  prove every other: [Text] {
    if is_division(vocabulary, letters, other) { other == words }
  } by {
    drop_first(vocabulary, letters, other)
  }
}

// The converse: if the whole has only one division, then no other word can lead, and the rest has
// only one too.
proof fn no_rival_parts(vocabulary: [Text], letters: [u8], words: [Text]) {
  require is_division(vocabulary, letters, words) and words.size > 0
  require letters.size <= Size.max_items()
  claim letters.starts_with(words[0])
  claim if is_sole_division(vocabulary, letters, words) {
    is_sole_division(vocabulary, letters[words[0].size..], words[1..])
      and every word in vocabulary { word == words[0] or not can_lead(vocabulary, letters, word) }
  }

  drop_first(vocabulary, letters, words)
  if not is_sole_division(vocabulary, letters, words) { return }
  prove every word in vocabulary {
    every rest: [Text] {
      if word != ""
          and letters.starts_with(word)
          and is_division(vocabulary, letters[word.size..], rest) {
        word == words[0] and rest == words[1..]
      }
    }
  } by {
    is_the_sole_one(vocabulary, letters, words, [word] + rest)
  }
}

proof fn is_the_sole_one(vocabulary: [Text], letters: [u8], words: [Text], other: [Text]) {
  require is_sole_division(vocabulary, letters, words) and is_division(vocabulary, letters, other)
  require letters.size <= Size.max_items()
  claim other == words

  no_more_words_than_letters(other)
}

// Two runs of letters that each divide still do when they're joined.
proof fn divides_joined(vocabulary: [Text], first: [u8], second: [u8]) {
  require has_division(vocabulary, first) and has_division(vocabulary, second)
  require first.size + second.size <= Size.max_items()
  claim has_division(vocabulary, first + second)

  prove every front: [Text] {
    every back: [Text] {
      if is_division(vocabulary, first, front) and is_division(vocabulary, second, back) {
        has_division(vocabulary, first + second)
      }
    }
  } by {
    exhibit(vocabulary, first + second, front + back)
  }
}

// Letters that divide into parts, each of which divides into words, divide into those words.
pub proof fn divides_further(vocabulary: [Text], parts: [Text], letters: [u8]) {
  require every part in parts { has_division(vocabulary, part) }
  require letters.size <= Size.max_items()
  claim if has_division(parts, letters) { has_division(vocabulary, letters) }

  some_word_leads(parts, letters)
  if parts.first_where(part => can_lead(parts, letters, part)) is some(first) {
    divides_further(vocabulary, parts, letters[first.size..])
    divides_joined(vocabulary, first, letters[first.size..])
  }
}

// Letters divide into two or more words just when they divide into words other than themselves.
pub proof fn several_are_others(vocabulary: [Text], others: [Text], letters: Str) {
  require others == vocabulary.filter(word => word != letters)
  claim (letters != "" and has_division(others, letters))
    == any words: [Text] { words.size >= 2 and is_division(vocabulary, letters, words) }

  prove every words: [Text] {
    if words.size >= 2 and is_division(vocabulary, letters, words) {
      letters != "" and is_division(others, letters, words)
    }
  } by {
    each_is_shorter(words)
  }
}

proof fn each_is_shorter(words: [Text]) {
  require words.size >= 2 and every word in words { word != "" }
  claim every word in words { word.size < run_together(words).size }
}

// If a word of the only division could be cut in two, that would make a second.
pub proof fn no_word_splits(
  vocabulary: [Text],
  letters: [u8],
  words: [Text],
  at: Int,
  parts: [Text],
) {
  require is_sole_division(vocabulary, letters, words) and letters.size <= Size.max_items()
  require 0 <= at < words.size and is_division(vocabulary, words[at], parts)
  claim parts.size == 1

  is_the_sole_one(vocabulary, letters, words, words[..at] + parts + words[at + 1..])
}

// Nor can it be cut into two or more parts that each divide.
pub proof fn no_word_has_parts(
  vocabulary: [Text],
  letters: [u8],
  words: [Text],
  at: Int,
  known: [Text],
  parts: [Text],
) {
  require is_sole_division(vocabulary, letters, words) and letters.size <= Size.max_items()
  require 0 <= at < words.size and is_division(known, words[at], parts)
  require every part in known { has_division(vocabulary, part) }
  claim parts.size < 2

  if parts.size < 2 { return }
  word = words[at].bytes
  drop_first(known, word, parts)
  rest = word[parts[0].size..]

  // The first part divides, and so does the rest, so together they'd cut the word in two.
  divides_further(vocabulary, known, rest)
  prove every front: [Text] {
    every back: [Text] {
      if is_division(vocabulary, parts[0], front) and is_division(vocabulary, rest, back) { false }
    }
  } by {
    no_word_splits(vocabulary, letters, words, at, front + back)
  }
}
