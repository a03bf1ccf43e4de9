fn carved(sentence: Str) -> Stone { Stone(sentence.words().list().map(word => Text(word))) }

// A slow model, which counts the divisions by trying every word at every step.
fn count_divisions(vocabulary: [Text], letters: Str) -> Int {
  if letters.is_empty() { return 1 }
  vocabulary.sum(word => if letters.strip_prefix(word) is some(rest) {
    count_divisions(vocabulary, rest)
  } else {
    0
  })
}

test "a stone shows its words without their spaces" {
  stone = carved("ka tor kalu tor kalu ka")
  expect stone.letters == "katorkalutorkaluka" and stone.vocabulary_size() == 3
  expect stone.says_yes("kalukalu") and not stone.says_yes("lu")
  expect stone.reads_as(["ka", "tor", "kalu", "tor", "kalu", "ka"])
  expect not stone.reads_as(["ka", "torkalu", "torkalu", "ka"])
}

test "hiding inside another word doesn't count as a second appearance" {
  expect carved("ka kalu kalu") fails Flaw.used_once("ka")
}

test "a stone that breaks a rule is refused" {
  expect carved("ka lu kalu kalu lu ka") fails Flaw.two_divisions
  expect carved("mi kalu kalu lumi mi ka ka lumi") fails Flaw.two_divisions
  expect carved("ka tor tor ka") fails Flaw.nothing_hidden
  expect carved("") fails Flaw.nothing_hidden
  expect Stone(["", "", "a", "a"]) fails Flaw.empty_word
  expect carved("ké kélu kélu ké") fails Flaw.not_a_letter
  expect Stone(["ka", "ka lu", "ka lu", "ka"]) fails Flaw.not_a_letter
}

test "a listed word of four letters is refused anywhere, and one of three only as a word" {
  expect carved("ka turd kalu turd kalu ka") fails Flaw.offensive("turd")
  expect carved("ka oturdo kalu oturdo kalu ka") fails Flaw.offensive("turd")
  expect carved("ka kalu st u rdo kalu ka rdo u st") fails Flaw.offensive("turd")
  expect carved("ka tit kalu tit kalu ka") fails Flaw.offensive("tit")
  expect carved("ka titu kalu titu kalu ka").letters == "katitukalutitukaluka"
  expect carved("ka ti tor kalu ti tor kalu ka").letters == "katitorkalutitorkaluka"
}

test "every listed word is one that a stone could spell" {
  expect offensive_words.all(word => word.bytes.all(letter => letter is 'a'..='z'))
}

// These overlap so much that many rows of them have a second division.
type Tangled = a | ab | ba | bab | bb

test "a stone is refused for a second division just when the model finds one" (
  drawn: List<Tangled>,
) {
  half: List<Text> =
    ([Tangled.ab, Tangled.bab] + drawn[..min(drawn.size, 4)]).map(word => Text(word.name))
  words = half + half
  if count_divisions(distinct(words), words.join("")) == 1 {
    expect Stone(words).reads_as(words)
  } else {
    expect Stone(words) fails Flaw.two_divisions
  }
}
