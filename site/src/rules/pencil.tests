test "a word is listed once, and erasing it frees only its own pigment" {
  var pencil = Pencil {}
  for word in ["tor", "ami", "tor", "kun"] { pencil.write(word) }
  pencil.erase("ami")
  pencil.write("sel")
  expect pencil.entries.map(entry => "{entry.word} {entry.pigment}") == ["tor 0", "kun 2", "sel 1"]
}

test "a second mark in the same place rubs out the first" {
  var pencil = Pencil {}
  for at in [3, 9, 3] { pencil.toggle_mark(at) }
  expect pencil.marks == [9]
}
