import ../stones/gallery

test "every letter in the gallery can be drawn" {
  expect gallery.relics.all(relic => relic.stone.letters.bytes.all(letter => strokes(letter) != ""))
}
