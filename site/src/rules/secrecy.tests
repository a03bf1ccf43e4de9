import ./question { Question, Stretch }

// These have the same letters and four words each, so the proof has real pairs to be about.
const doorstep = Stone(["tor", "selami", "kun", "selami", "kun", "ami", "ami", "tor"])
const twin = Stone(["tor", "sel", "amikun", "sel", "amikun", "ami", "ami", "tor"])

fn note_on(word: Str, notes: Notebook, stone: Stone) -> Text {
  evidence.note_for(
    evidence_on(word, notes.pieces(stone), notes.marks_in_force(stone), notes, stone)
  )
}

test "the right list looks just like a wrong one, until a question or a reading is paid for" {
  expect doorstep.letters == twin.letters and doorstep.vocabulary_size() == twin.vocabulary_size()
  var notes = Notebook {}
  for word in ["tor", "selami", "kun", "ami"] { notes.pencil.write(word) }
  _ = notes.ask(doorstep, Question { first: Stretch { from: 3, to: 12 } })
  for stone in [doorstep, twin] {
    expect notes.stage(stone) == :ready and notes.cost(stone) == 1
    expect notes.pencil.words().all(word => note_on(word, notes, stone) == "not asked")
  }

  _ = notes.ask(doorstep, Question { first: Stretch { from: 9, to: 12 } })
  expect note_on("kun", notes, doorstep) == "he said yes"
  expect note_on("kun", notes, twin) == "he said no"
  _ = notes.show_reading(doorstep)
  expect notes.stage(doorstep) == :solved and notes.stage(twin) == :refused
}

test "a mark splits real words, and gives way to them, just as it does with false ones" {
  stone = each(doorstep, twin)
  var notes = Notebook {}
  for word in ["tor", "selami", "kun"] { notes.pencil.write(word) }
  notes.pencil.toggle_mark(6)
  expect notes.stage(stone) == :loose(12) and not notes.sets_marks_aside(stone)
  notes.pencil.write("ami")
  expect notes.stage(stone) == :ready and notes.sets_marks_aside(stone)
}

test "digging doesn't say for nothing that a list has every real word" {
  var notes = Notebook {}
  for word in ["tor", "selami", "kun", "ami"] { notes.pencil.write(word) }
  _ = notes.dig(doorstep)
  expect notes.cost(doorstep) == 3
}

test "an erased shard comes back, whichever real words are missing before it" {
  stone = each(doorstep, twin)
  var notes = Notebook { shards: ["ami"] }
  for word in ["tor", "selami", "kun"] { notes.pencil.write(word) }
  expect notes.dig(stone) == "ami" and notes.cost(stone) == 3
}
