import ../stones/gallery
import ../stones/quarry
import ../stones/relic { Relic }

fn expect_to_fit(relic: Relic, is_narrow: Bool) {
  face = Face(relic.stone.letters.size, is_narrow)
  poem = Poem(relic.verses, face)
  expect poem.spots.size == relic.stone.letters.size and poem.scale > 0.55
  expect poem.spots.all(
    spot => side_margin < spot.x < face.width() - side_margin and spot.y < face.height()
  )
}

test "every poem fits its stone, at a size that can be read" {
  expect_to_fit(gallery.relics()[each(0..gallery.relics().size)], each(true, false))
}

test "so does every poem from the quarry" (number: Int, is_narrow: Bool) {
  expect_to_fit(quarry.dig_up(number), is_narrow)
}
