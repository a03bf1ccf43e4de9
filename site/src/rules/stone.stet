// A stone, and the stonecutter who knows its words.
import ./division { divides, has_division, has_rival, is_division, is_sole_division, run_together }
import ./offensive { first_offense, offensive_words }

// Why a row of words can't be a puzzle.
pub type Flaw =
  | empty_word
  | not_a_letter
  | used_once(Text)
  | nothing_hidden
  | two_divisions
  | offensive(Text)

pub type Stone { pub readonly letters: Text, words: List<Text>, vocabulary: List<Text> }
  // The inscription has one division under the vocabulary, and no other.
  claim is_sole_division(@vocabulary, @letters, @words)
  // Every word appears in that division at least twice.
  claim every word in @vocabulary { @words.count(other => other == word) >= 2 }
  // Some short word hides inside a longer one.
  claim any short in @vocabulary {
    any long in @vocabulary { short != long and long.contains(short) }
  }
  // No word is in the vocabulary twice, so its size is the number of words to find.
  claim @vocabulary.all_distinct(word => word)
  // A letter is one byte, so the inscription can be cut anywhere.
  claim every letter in @letters.bytes { letter is 'a'..='z' }
  // It spells no offensive word.
  claim is_decent(@letters, @words)

// With no spaces, a word is as plain inside another or across two. One of under four letters turns
// up by chance too often for that, so it counts only as a word of its own.
spec fn is_decent(letters: [u8], words: [Text]) -> Bool {
  every word in offensive_words {
    if word.size >= 4 { not letters.contains(word) } else { not words.has(word) }
  }
}

// Whether these words, which are their own vocabulary, would keep a Stone's rules.
spec fn is_sound(words: [Text]) -> Bool {
  is_sole_division(words, run_together(words), words)
    and (every word in words { words.count(other => other == word) >= 2 })
    and (any short in words {
      any long in words { short != long and long.contains(short) }
    })
    and is_decent(run_together(words), words)
    and every letter in run_together(words) { letter is 'a'..='z' }
}

// Carves the words with no spaces between them, or fails with a Flaw.
pub fn Stone.new(words: [Text]) -> Stone {
  claim succeeds == is_sound(words)
  claim if succeeds { result.words == words }

  if words.any(word => word == "") { fail Flaw.empty_word }
  letters = without_spaces(words)
  if not letters.bytes.all(letter => letter is 'a'..='z') { fail Flaw.not_a_letter }
  vocabulary = distinct(words)
  for word in vocabulary {
    if words.count(other => other == word) < 2 { fail Flaw.used_once(word) }
  }

  if not vocabulary.any(short => vocabulary.any(long => hides_in(short, long))) {
    fail Flaw.nothing_hidden
  }

  if has_rival(vocabulary, letters, words) { fail Flaw.two_divisions }
  if first_offense(letters, words) is some(word) { fail Flaw.offensive(word) }
  Stone { letters, words, vocabulary }
}

pub fn hides_in(short: Str, long: Str) -> Bool { short != long and long.contains(short) }

fn without_spaces(words: [Text]) -> Text {
  claim result.bytes == run_together(words)

  var letters = ""
  for word in words { letters.add(word) }
  letters
}

pub fn distinct(words: [Text]) -> List<Text> {
  claim every word in words { result.has(word) }
  claim every word in result { words.has(word) }
  claim result.all_distinct(word => word)

  var seen = List<Text>()
  for word in words {
    if not seen.has(word) { seen.push(word) }
  }

  seen
}

pub spec fn Stone.can_divide(self, letters: [u8]) -> Bool { has_division(@vocabulary, letters) }

// The stonecutter's answer.
pub fn Stone.says_yes(self, letters: [u8]) -> Bool {
  claim result == @can_divide(letters)

  divides(@vocabulary, letters)
}

pub spec fn Stone.divides_into(self, words: [Text]) -> Bool {
  is_division(@vocabulary, @letters, words)
}

// Whether these are the inscription's words, in order.
pub fn Stone.reads_as(self, words: [Text]) -> Bool {
  // No true division is ever turned down, and no false one is accepted.
  claim result == @divides_into(words)

  words == @words
}

pub fn Stone.vocabulary_size(self) -> Int {
  // A list of just the real words, each of them once, is this long.
  claim every list: [Text] {
    if @has_vocabulary(list) and list.all_distinct(word => word) { result == list.size }
  } by {
    pigeonhole(list, word => word, @vocabulary)
    pigeonhole(@vocabulary, word => word, list)
  }

  @vocabulary.size
}

pub spec fn Stone.knows(self, word: Text) -> Bool { @vocabulary.has(word) }

pub spec fn Stone.knows_words_of(self, other: Stone) -> Bool {
  every word in other.vocabulary { @knows(word) }
}

// If one stone's words are all another's, and it has as many, then the other has no more.
pub proof fn has_no_more_words(one: Stone, other: Stone) {
  require one.vocabulary_size() == other.vocabulary_size()
  claim if other.knows_words_of(one) { one.knows_words_of(other) }

  if other.knows_words_of(one) { pigeonhole(one.vocabulary, word => word, other.vocabulary) }
}

// The inscription's first word that isn't on the list.
pub fn Stone.word_missing_from(self, list: [Text]) -> Text? {
  claim if result is some(word) { @knows(word) and not list.has(word) }
  claim (result is none) == every word in @vocabulary { list.has(word) }

  @vocabulary.first_where(word => not list.has(word))
}

pub spec fn Stone.has_vocabulary(self, list: [Text]) -> Bool {
  (every word in list { @vocabulary.has(word) }) and every word in @vocabulary { list.has(word) }
}

// He takes whatever divides into letters that he takes.
pub proof fn takes_the_whole(stone: Stone, parts: [Text], letters: Str) {
  require every part in parts { stone.can_divide(part) }
  claim if has_division(parts, letters) { stone.can_divide(letters) }

  division.divides_further(stone.vocabulary, parts, letters)
}

pub proof fn takes_its_words(stone: Stone) {
  claim every word: Text {
    if stone.knows(word) { stone.can_divide(word) }
  }

  prove every word in stone.vocabulary { stone.can_divide(word) } by {
    prove is_division(stone.vocabulary, word, [word])
  }
}

// No real word divides into two or more parts that he takes.
pub proof fn is_one_word(stone: Stone, word: Text, known: [Text]) {
  require stone.knows(word) and every part in known { stone.can_divide(part) }
  claim every parts: [Text] {
    if is_division(known, word, parts) { parts.size < 2 }
  }

  if stone.words.find(word) is some(at) {
    prove every parts: [Text] {
      if is_division(known, word, parts) { parts.size < 2 }
    } by {
      division.no_word_has_parts(stone.vocabulary, stone.letters, stone.words, at, known, parts)
    }
  }
}

// The true reading uses all of his words and no others, each at least twice.
pub proof fn uses_his_words(stone: Stone, reading: [Text]) {
  require stone.divides_into(reading)
  claim stone.has_vocabulary(reading)
  claim every word in reading { reading.count(other => other == word) >= 2 }
  claim every letters: Text { has_division(reading, letters) == stone.can_divide(letters) }
}
