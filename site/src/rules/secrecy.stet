// An unread stone keeps its secret. Swap it for any other that fits what the player knows, and all
// that the page is told stays the same. So none of that can help them to tell the two apart.
import ./evidence { Survey }
import ./findings { Findings }
import ./notebook { Notebook }
import ./stone { Stone, has_no_more_words }

// The stones have the same letters and the same number of words, and he'd have said the same of
// both to each question and each reading in the notebook.
spec fn are_alike(one: Stone, other: Stone, notes: Notebook) -> Bool {
  one.letters == other.letters
    and one.vocabulary_size() == other.vocabulary_size()
    and (every letters: Text {
      if notes.has_asked(one, letters) { one.can_divide(letters) == other.can_divide(letters) }
    })
    and every words in notes.readings_shown { one.divides_into(words) == other.divides_into(words) }
}

pub proof fn keeps_its_secret(one: Stone, other: Stone, notes: Notebook, word: Str) {
  require are_alike(one, other, notes)
  claim notes.spacing(one) == notes.spacing(other)
  claim notes.answers(one) == notes.answers(other)
  claim notes.recall(one, word) == notes.recall(other, word)
  claim Findings(notes, one) == Findings(notes, other)
  claim notes.wrong_readings(one) == notes.wrong_readings(other)
  claim notes.cost(one) == notes.cost(other)
  claim if notes.stage(one) returns here {
    if notes.stage(other) returns there { here == there }
  }

  claim if Survey(notes, one).evidence_on(word) returns here {
    if Survey(notes, other).evidence_on(word) returns there { here == there }
  }
}

data Dig { found: Text?, is_free: Bool }

// Only the claim below uses this. A spec function can't assume that `dig` returns.
fn try_digging(notes: Notebook, stone: Stone) -> Dig {
  var after = notes
  found = after.dig(stone)
  Dig { found, is_free: after.cost(stone) == notes.cost(stone) }
}

// A dig tells two such stones apart only if it's paid for.
pub proof fn a_free_dig_tells_nothing(one: Stone, other: Stone, notes: Notebook) {
  require are_alike(one, other, notes)
  require every shard in notes.shards { one.knows(shard) and other.knows(shard) }
  claim if try_digging(notes, one) returns here {
    if try_digging(notes, other) returns there {
      if here.is_free { here == there }
    }
  }

  has_no_more_words(one, other)
}
