test "the first 500 stones can all be made, and are all different" {
  expect Set.of(List.filled_by(500, at => dig_up(8 + at).stone.letters)).size == 500
}

test "any number gives a stone of six to twelve words" (number: Int) {
  expect 6 <= dig_up(number).stone.vocabulary_size() <= 12
}

test "a stone stays the same from one release to the next, since links and notebooks depend on it" {
  expect dig_up(9).glosses().map(gloss => gloss.word).join(" ")
    == "ozo tun tunoz oreh tun rutee rutee te ozo tunoz te oreh"
}
