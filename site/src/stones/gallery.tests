test "the stones' vocabularies grow from the first to the last" {
  expect relics().map(it => it.stone.vocabulary_size()) == [4, 5, 6, 7, 8, 9, 12]
}

// An eighth stone would take the link of the quarry's first.
test "the stones stay the same, and in order, since links and notebooks depend on them" {
  expect relics().map(relic => relic.words().join(" ")) == [
    "tor selami kun selami kun ami ami tor",
    "lu kir talu talu kir mesta mesta onke talu talu onke lu",
    "na rin arbo nesi bo arbo na rin arbo esha esha bo arbo na nesi",
    "gazik am ut mutga ut mutga am zik kamu zik kamu gazik tika mutga tika zik",
    "ola vem molan molan vem ni emani sil anve anve sil ola ola lasi molan molan lasi emani ni",
    "ra dor umet umet ipa met met dor adu adu ipa orap orap tum ne met ne orap tum ra",
    "mar tumar hes kadur mar tumar hes ena tuka ka kadur tuka ka shen ena urhe besh kadur urhe "
      + "tumar ab nabe besh ab nabe shen tuka nabe",
  ]
}

test "on the doorstep, a friend hides inside a stranger" {
  expect relics()[0].stone.letters == "torselamikunselamikunamiamitor"
  expect relics()[0].hidden_words().map(((short, long)) => "{short.meaning} in {long.meaning}")
    == ["friend in stranger"]
  expect relics()[0].glosses().has(Gloss { word: "kun", meaning: "eat" })
  expect not relics()[0].words().has("sel")
}

test "asking can settle every gap: it's a space just when he says yes to both sides of it" {
  relic = relics()[each(0..relics().size)]
  (stone, letters) = (relic.stone, relic.stone.letters)
  var spaced: Text = letters[..1]
  for at in 1..letters.size {
    if stone.says_yes(letters[..at]) and stone.says_yes(letters[at..]) { spaced.add(" ") }
    spaced.add(letters[at..at + 1])
  }

  expect spaced == relic.words().join(" ")
}
