// Where each letter sits on the face of a stone, in the drawing's own units.
import ../rules/question { Stretch }
import ../rules/reading { Piece }

pub const letter_width = 42.0
pub const row_height = 70.0
pub const top_margin = 104.0
pub const side_margin = 36.0
const bottom_margin = 34.0
const widest_space = 32.0

// Each row keeps this much room per letter for spaces to push into.
const slack_per_letter = 11.0
const most_narrow_columns = 9

pub data Face { columns: Int, rows: Int }

// The middle of a letter.
pub data Spot { x: F64, y: F64, scale: F64 = 1.0 }

// On a wide screen, a face has about three times as many columns as rows.
pub fn Face.new(letter_count: Int, is_narrow: Bool) -> Face {
  rows = if is_narrow {
    letter_count.ceil_div(most_narrow_columns)
  } else {
    (F64(letter_count) / 3.2).sqrt().round().to_int_clamped(1, letter_count)
  }

  columns = letter_count.ceil_div(rows)
  Face { columns, rows: letter_count.ceil_div(columns) }
}

pub fn Face.width(self) -> F64 {
  F64(@columns) * (letter_width + slack_per_letter) + 2.0 * side_margin
}

pub fn Face.height(self) -> F64 { top_margin + F64(@rows) * row_height + bottom_margin }

// For each letter, whether a space follows it. A listed word has one on each side.
pub fn spaces_after(pieces: [Piece]) -> List<Bool> {
  var spaces = List<Bool>()
  for index, piece in pieces {
    spaces.grow_by(piece.text.size - 1, false)
    spaces.push(pieces.get(index + 1) is some(next) and (piece.is_word or next.is_word))
  }

  spaces
}

// Letters never change rows, so that the player doesn't lose their place. A space pushes the rest
// of its row outward.
pub fn Face.spots(self, spaces: [Bool]) -> List<Spot> {
  var spots = List<Spot>()
  for row in 0..@rows {
    first = row * @columns
    spots.append(@row_spots(row, spaces[first..min(first + @columns, spaces.size)]))
  }

  spots
}

fn Face.row_spots(self, row: Int, spaces: [Bool]) -> List<Spot> {
  inner_spaces = F64(spaces[..spaces.size - 1].count(has_space => has_space))
  space = min(widest_space, F64(@columns) * slack_per_letter / max(inner_spaces, 1.0))
  length = F64(spaces.size) * letter_width + inner_spaces * space
  var spots = List<Spot>(), x = (@width() - length + letter_width) / 2.0
  for has_space in spaces {
    spots.push(Spot { x, y: top_margin + (F64(row) + 0.5) * row_height })
    x += letter_width + if has_space { space } else { 0.0 }
  }

  spots
}

// The nearest letter in the nearest row.
pub fn letter_near(spots: [Spot], x: F64, y: F64) -> Size {
  distances = spots.map(spot => ((spot.y - y).abs(), (spot.x - x).abs()))
  var nearest: Size = 0
  for at, distance in distances {
    if distance < distances[nearest] { nearest = at }
  }

  nearest
}

// The part of a stretch that lies in one row.
pub data Band { left: F64, width: F64, y: F64 }

pub fn bands(spots: [Spot], stretch: Stretch) -> List<Band> {
  var found = List<Band>()
  for spot in spots[stretch.from..stretch.to] {
    left = spot.x - letter_width / 2.0
    if found.last()?.y != spot.y { found.push(Band { left, width: 0.0, y: spot.y }) }
    edit band = found[found.size - 1]
    band.width = left + letter_width - band.left
  }

  found
}

// The middle of the gap between a letter and the one before it. Between rows, that's at the end of
// the upper one.
pub fn gap_before(spots: [Spot], at: Int) -> Spot {
  (left, right) = (spots[at - 1], spots[at])
  Spot {
    ..left,
    x: if left.y == right.y { (left.x + right.x) / 2.0 } else { left.x + letter_width * 0.7 },
  }
}

// The nearest gap between two letters, as the position of the letter after it.
pub fn gap_near(spots: [Spot], x: F64, y: F64) -> Size? {
  letter = letter_near(spots, x, y)
  gap = if x < spots[letter].x { letter } else { letter + 1 }
  if 0 < gap < spots.size { gap } else { none }
}

// How many letters an arrow key moves by.
pub fn Face.step_for(self, key: Str) -> Int? {
  match key {
    "ArrowLeft" => -1
    "ArrowRight" => 1
    "ArrowUp" => -@columns
    "ArrowDown" => @columns
    else => none
  }
}
