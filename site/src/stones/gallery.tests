test "the stones' vocabularies grow from the first to the last" {
  expect relics().map(it => it.stone.vocabulary_size()) == [4, 5, 6, 7, 8, 9, 12]
}

test "on the doorstep, a friend hides inside a stranger" {
  expect relics()[0].stone.letters == "torselamikunselamikunamiamitor"
  expect relics()[0].hidden_words().map(((short, long)) => "{short.meaning} in {long.meaning}")
    == ["friend in stranger"]
  expect relics()[0].meaning_of("kun") == "eat" and relics()[0].meaning_of("sel") is none
}

test "asking can settle every gap: it's a space just when he says yes to both sides of it" {
  relic = relics()[each(0..relics().size)]
  (stone, letters) = (relic.stone, relic.stone.letters)
  var spaced: Text = letters[..1]
  for at in 1..letters.size {
    if stone.says_yes(letters[..at]) and stone.says_yes(letters[at..]) { spaced.add(" ") }
    spaced.add(letters[at..at + 1])
  }

  expect spaced == relic.glosses().map(gloss => gloss.word).join(" ")
}
