// Stones, questions and notebooks for any test to start from. In all the tests' helpers, letters
// are counted from 0, and a stretch is named by its first letter and its last.
import ./rules/notebook { Notebook }
import ./rules/question { Question, Stretch }
import ./stones/gallery
import ./stones/quarry
import ./stones/relic { Relic }

// The number is the one in the stone's link.
pub fn relic_at(number: Int) -> Relic {
  gallery.relics().get(number - 1) else quarry.dig_up(number)
}

pub fn about(first: Size, last: Size) -> Question {
  Question { first: Stretch { from: first, to: last + 1 } }
}

pub fn spliced(one: Question, other: Question) -> Question {
  Question { ..one, second: other.first }
}

pub fn listing(words: [Text]) -> Notebook {
  var notes = Notebook {}
  for word in words { notes.pencil.write(word) }
  notes
}
