import ../stones/gallery

test "every poem fits its stone, at a size that can be read" {
  relic = gallery.relics()[each(0..gallery.relics().size)]
  face = Face(relic.stone.letters.size, each(true, false))
  poem = Poem(relic.verses, face)
  expect poem.spots.size == relic.stone.letters.size and poem.scale > 0.55
  expect poem.spots.all(
    spot => side_margin < spot.x < face.width() - side_margin and spot.y < face.height()
  )
}
