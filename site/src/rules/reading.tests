// Writes the listed words in brackets, and the loose letters bare.
fn shown(words: [Text], letters: Str) -> Text {
  space_out(words, letters)
    .map(piece => if piece.is_word { "[{piece.text}]" } else { piece.text })
    .join("")
}

test "an empty list leaves every letter loose" {
  expect shown([], "kalu") == "kalu" and shown(["ka"], "") == ""
}

test "a short word gives way to the longer one that it hides in" {
  expect shown(["ami"], "selamiami") == "sel[ami][ami]"
  expect shown(["ami", "selami"], "selamiami") == "[selami][ami]"
  expect shown(["sel", "ami", "selami"], "selamiami") == "[selami][ami]"
}

test "a long word gives way if it would leave more letters loose" {
  expect shown(["kalu", "ka", "lumi"], "kalumit") == "[ka][lumi]t"
}

test "appearances may overlap" {
  expect appearances("ana", "bananana") == [1, 3, 5]
  expect appearances("", "ba").is_empty()
}

// A slow model, which tries every way to lay the words.
fn least_loose(words: [Text], letters: Str) -> Int {
  if letters.is_empty() { return 0 }
  var least = 1 + least_loose(words, letters[1..])
  for word in words {
    if letters.strip_prefix(word) is some(rest) { least = min(least, least_loose(words, rest)) }
  }

  least
}

type Tangled = a | ab | ba | bab | bb | aab

test "no other way of laying the words leaves fewer letters loose" (
  listed: Set<Tangled>,
  carved: [Tangled; 5],
) {
  words = Tangled.all.filter(word => listed.has(word)).map(word => Text(word.name))
  letters = carved.map(word => Text(word.name)).join("")
  expect space_out(words, letters).count(piece => not piece.is_word) == least_loose(words, letters)
}
