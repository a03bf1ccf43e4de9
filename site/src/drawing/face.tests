import ../rules/reading { space_out }

test "a word has a space on each side, except at the inscription's ends" {
  expect spaces_after(space_out(["ka"], [], "katorka"))
    == [false, true, false, false, true, false, false]
}

test "a space pushes its own row outward, and leaves the others alone" {
  face = Face { columns: 3, rows: 2 }
  expect face.spots([false; 5]).map(spot => spot.x) == [73.5, 115.5, 157.5, 94.5, 136.5]
  spaced = face.spots([true, false, true, false, false])
  expect spaced.map(spot => spot.x) == [57.5, 131.5, 173.5, 94.5, 136.5]
  expect spaced.map(spot => spot.y) == [139.0, 139.0, 139.0, 209.0, 209.0]
}

test "even with a space after every letter, all of them stay on the stone" {
  count = each(1..140)
  face = Face(count, each(true, false))
  spots = face.spots(List.filled(count, true))
  expect spots.size == count
  expect spots.all(
    spot => side_margin < spot.x < face.width() - side_margin and spot.y < face.height()
  )
}

test "a point beyond the end of a short row picks that row's last letter" {
  spots = Face { columns: 6, rows: 2 }.spots([false; 8])
  expect letter_near(spots, 900.0, 180.0) == 7 and letter_near(spots, 900.0, 170.0) == 5
}

test "a stretch has a band for each row, which covers the spaces in it" {
  spots = Face { columns: 3, rows: 2 }.spots([true, false, true, false, false])
  expect bands(spots, Stretch { from: 0, to: 4 })
    == [Band { left: 36.5, width: 158.0, y: 139.0 }, Band { left: 73.5, width: 42.0, y: 209.0 }]
}

test "a point picks the gap on its own side of a letter, but none at the inscription's ends" {
  spots = Face { columns: 3, rows: 1 }.spots([false; 3])
  expect [70.0, 110.0, 120.0, 160.0].map(x => gap_near(spots, x, 139.0) else -1) == [-1, 1, 2, -1]
}
