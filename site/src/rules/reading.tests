// Writes the listed words in brackets, and the loose letters bare.
fn shown(words: [Text], letters: Str, marks: [Size] = []) -> Text {
  space_out(words, marks, letters)
    .map(piece => if piece.is_word { "[{piece.text}]" } else { piece.text })
    .join("")
}

test "an empty list leaves every letter loose" {
  expect shown([], "kalu") == "kalu" and shown(["ka"], "") == ""
}

test "a short word gives way to the longer one that it hides in" {
  expect shown(["ami"], "selamiami") == "sel[ami][ami]"
  expect shown(["ami", "selami"], "selamiami") == "[selami][ami]"
  expect shown(["sel", "ami", "selami"], "selamiami") == "[selami][ami]"
}

test "a long word gives way if it would leave more letters loose" {
  expect shown(["kalu", "ka", "lumi"], "kalumit") == "[ka][lumi]t"
}

test "a word may begin or end at a mark, but isn't laid across one" {
  expect shown(["kalu"], "kalukalu", marks: [0, 4, 8, 99]) == "[kalu][kalu]"
  expect shown(["kalu"], "kalukalu", marks: [each(1, 2, 3)]) == "kalu[kalu]"
  expect shown(["sel", "ami", "selami"], "selamiselami", marks: [9]) == "[selami][sel][ami]"
}

test "appearances may overlap" {
  expect appearances("ana", "bananana") == [1, 3, 5]
  expect appearances("", "ba").is_empty()
}

test "a word is split only if it appears, and even its overlapping appearances are marked" {
  expect is_always_split("ana", [2, 4], "banana") and not is_always_split("ana", [2, 3], "banana")
  expect not is_always_split(each("", "nab"), [2, 4], "banana")
}

// A slow model, which tries every way to lay the words on letters that have no mark among them.
fn best_laying(words: [Text], letters: Str) -> List<Piece> {
  if letters.is_empty() { return [] }
  var best = [Piece { text: letters[..1], is_word: false }] + best_laying(words, letters[1..])
  for word in words.sorted_by(word => word.size) {
    rest = letters.strip_prefix(word) else continue
    other = [Piece { text: word, is_word: true }] + best_laying(words, rest)
    if other.count(piece => not piece.is_word) <= best.count(piece => not piece.is_word) {
      best = other
    }
  }

  best
}

type Tangled = a | ab | ba | bab | bb | aab
type Gap = Size where it <= 16

test "between marks, the fewest letters are loose, and then the longest word comes earliest" (
  listed: Set<Tangled>,
  carved: [Tangled; 5],
  gaps: List<Gap>,
) {
  words = Tangled.all.filter(word => listed.has(word)).map(word => Text(word.name))
  letters = carved.map(word => Text(word.name)).join("")
  expect space_out(words, [], letters) == best_laying(words, letters)

  marks = gaps.map(gap => Size(gap))
  var expected = List<Piece>(), from = 0
  for to in 1..=letters.size {
    if to < letters.size and not marks.has(to) { continue }
    expected.append(best_laying(words, letters[from..to]))
    from = to
  }

  expect space_out(words, marks, letters) == expected
}
