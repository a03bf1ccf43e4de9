import ./gallery
import ./quarry

fn expect_a_faithful_poem(relic: Relic) {
  glosses = relic.glosses()
  for one in glosses {
    expect glosses.all(other => (one.word == other.word) == (one.meaning == other.meaning))
  }

  words = Set.of(relic.words()).keys()
  expect words.size == relic.stone.vocabulary_size()
  hiding = words.flat_map(short => {
    words.filter(long => long.size > short.size and long.contains(short)).map(long => (short, long))
  })

  expect relic.hidden_words().map(((short, long)) => (short.word, long.word)) == hiding
}

test "in the gallery, words and meanings pair off, and each hidden word is told once" {
  expect_a_faithful_poem(gallery.relics()[each(0..gallery.relics().size)])
}

test "the same holds in the quarry, whose translations follow their words" (number: Int) {
  relic = quarry.dig_up(number)
  expect_a_faithful_poem(relic)
  for verse in relic.verses {
    expect verse.english.replace("The ", "").replace(" will ", " ").replace(" the ", " ")
      == verse.glosses.map(gloss => gloss.meaning).join(" ") + "."
  }
}
