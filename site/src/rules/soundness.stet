// The notebook is never wrong, whatever has been asked, dug up or listed.
import ./division { has_division }
import ./evidence { Survey }
import ./findings { Findings, rules_out }
import ./notebook { Notebook }
import ./stone { Stone, is_one_word, takes_its_words, takes_the_whole, uses_his_words }

pub proof fn must_be_is_what_he_says(stone: Stone, notes: Notebook, letters: Str) {
  require notes.has_real_shards(stone)
  claim if Findings(notes, stone) returns findings {
    if findings.forecast(letters) returns some(forecast) {
      (forecast is :yes(_)) == stone.can_divide(letters)
    }
  }

  takes_its_words(stone)
  if Findings(notes, stone) returns findings {
    if findings.sure() returns sure {
      takes_the_whole(stone, sure, letters)
      no_yes_is_ruled_out(stone, findings, sure, letters)
    }
  }
}

pub proof fn no_real_word_is_doubted(stone: Stone, notes: Notebook, word: Text) {
  require notes.has_real_shards(stone) and stone.knows(word)
  claim if Survey(notes, stone) returns survey {
    if survey.evidence_on(word) returns evidence {
      evidence is not (:ruled_out(_) | :several_words)
    }
  }

  takes_its_words(stone)
  if Findings(notes, stone) returns findings {
    if findings.sure() returns sure {
      no_yes_is_ruled_out(stone, findings, sure, word)
      is_one_word(stone, word, sure)
    }
  }
}

pub proof fn the_true_reading_has_no_warning(stone: Stone, notes: Notebook, reading: [Text]) {
  require notes.has_real_shards(stone) and stone.divides_into(reading)
  claim if Findings(notes, stone) returns findings {
    if findings.objection_to(reading, stone.vocabulary_size()) returns objection {
      objection is none
    }
  }

  uses_his_words(stone, reading)
}

// If he takes these letters as well as the sure ones, he'd have taken whatever they all divide.
proof fn no_yes_is_ruled_out(stone: Stone, findings: Findings, sure: [Text], letters: Text) {
  require every answer in findings.answers { answer.is_true_of(stone) }
  require every part in sure { stone.can_divide(part) }
  claim if stone.can_divide(letters) {
    every answer in findings.answers { not rules_out(answer, letters, sure) }
  }

  if not stone.can_divide(letters) { return }
  prove every answer in findings.answers { not rules_out(answer, letters, sure) } by {
    takes_the_whole(stone, sure + [letters], answer.letters)
  }
}
