import ../stones/gallery
import ../stones/quarry

test "every letter in the gallery can be drawn" {
  expect gallery.relics()
    .all(relic => relic.stone.letters.bytes.all(letter => strokes(letter) != ""))
}

test "so can every letter from the quarry" (number: Int) {
  expect quarry.dig_up(number).stone.letters.bytes.all(letter => strokes(letter) != "")
}
