import ../fixtures { about, listing }

// These have the same letters and four words each, so the proof has real pairs to be about.
const doorstep = Stone(["tor", "selami", "kun", "selami", "kun", "ami", "ami", "tor"])
const twin = Stone(["tor", "sel", "amikun", "sel", "amikun", "ami", "ami", "tor"])

fn note_on(word: Str, notes: Notebook, stone: Stone) -> Text {
  evidence.note_for(Survey(notes, stone).evidence_on(word))
}

test "the right list looks just like a wrong one, until a question or a reading is paid for" {
  expect doorstep.letters == twin.letters and doorstep.vocabulary_size() == twin.vocabulary_size()
  var notes = listing(["tor", "selami", "kun", "ami"])
  _ = notes.ask(doorstep, about(3, 11))
  for stone in [doorstep, twin] {
    expect notes.stage(stone) == :ready and notes.cost(stone) == 1
    expect notes.pencil.words().all(word => note_on(word, notes, stone) == "not asked")
  }

  _ = notes.ask(doorstep, about(9, 11))
  expect note_on("kun", notes, doorstep) == "he said yes"
  expect note_on("kun", notes, twin) == "he said no"
  _ = notes.show_reading(doorstep)
  expect notes.stage(doorstep) == :solved and notes.stage(twin) == :refused
}

test "a mark splits real words, and gives way to them, just as it does with false ones" {
  stone = each(doorstep, twin)
  var notes = listing(["tor", "selami", "kun"])
  notes.pencil.toggle_mark(6)
  expect notes.stage(stone) == :loose(12) and not notes.spacing(stone).are_marks_set_aside
  notes.pencil.write("ami")
  expect notes.stage(stone) == :ready and notes.spacing(stone).are_marks_set_aside
}

test "digging doesn't say for nothing that a list has every real word" {
  var notes = listing(["tor", "selami", "kun", "ami"])
  _ = notes.dig(doorstep)
  expect notes.cost(doorstep) == 3
}

test "an erased shard comes back, whichever real words are missing before it" {
  stone = each(doorstep, twin)
  var notes = Notebook { ..listing(["tor", "selami", "kun"]), shards: ["ami"] }
  expect notes.dig(stone) == "ami" and notes.cost(stone) == 3
}
