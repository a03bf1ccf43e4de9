// Once a stone has been read, its letters regroup into verses, with a meaning under each word.
import ../stones/relic { Verse }
import ./face { Face, Spot, letter_width, row_height, side_margin, top_margin }

const word_space = 40.0
const verse_space = 130.0
const line_height = 90.0

pub data Label { meaning: Text, x: F64, y: F64 }
pub data Poem { scale: F64, spots: List<Spot> = [], labels: List<Label> = [] }

// Sets one verse to a line or two, whichever lets the letters be larger.
pub fn Poem.new(verses: [Verse], face: Face) -> Poem {
  (single, double) = (set_lines(verses, face, 1), set_lines(verses, face, 2))
  if single.scale >= double.scale { single } else { double }
}

fn set_lines(verses: [Verse], face: Face, per_line: Int) -> Poem {
  lines = verses.chunks(per_line).list()
  step = F64(face.rows) * row_height / F64(lines.size)
  var poem = Poem { scale: min(1.0, step / line_height) }
  for line in lines {
    poem.scale = min(poem.scale, (face.width() - 2.0 * side_margin) / length_of(line))
  }

  for index, line in lines {
    left = (face.width() - length_of(line) * poem.scale) / 2.0
    poem.add_line(line, left, top_margin + (F64(index) + 0.3) * step)
  }

  poem
}

fn length_of(line: [Verse]) -> F64 {
  glosses = line.flat_map(verse => verse.glosses)
  F64(glosses.sum(gloss => gloss.word.size)) * letter_width
    + F64(glosses.size - line.size) * word_space
    + F64(line.size - 1) * verse_space
}

fn Poem.add_line(edit self, line: [Verse], left: F64, y: F64) {
  step = letter_width * @scale
  var x = left
  for verse in line {
    for gloss in verse.glosses {
      width = F64(gloss.word.size) * step
      @labels.push(Label { meaning: gloss.meaning, x: x + width / 2.0, y: y + step / 2.0 })
      for at in 0..gloss.word.size {
        @spots.push(Spot { x: x + (F64(at) + 0.5) * step, y, scale: @scale })
      }

      x += width + word_space * @scale
    }

    x += (verse_space - word_space) * @scale
  }
}
