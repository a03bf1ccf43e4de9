import ./question { Stretch }

// Its letters are katorkalutorkaluka.
const sample = Stone(["ka", "tor", "kalu", "tor", "kalu", "ka"])

fn about(from: Size, to: Size) -> Question { Question { first: Stretch { from, to } } }

fn spliced(first: Question, second: Question) -> Question {
  Question { ..first, second: second.first }
}

fn listing(words: [Str]) -> Notebook {
  var notebook = Notebook {}
  for word in words { notebook.pencil.write(word) }
  notebook
}

test "a word may run across a splice, whose order matters" {
  var notebook = Notebook {}
  expect notebook.ask(sample, spliced(about(0, 2), about(7, 9))).is_yes
  expect not notebook.ask(sample, spliced(about(7, 9), about(0, 2))).is_yes
  expect notebook.answers(sample).map(answer => answer.letters) == ["kalu", "luka"]
}

test "the same letters from another place cost nothing more" {
  var notebook = Notebook {}
  for question in [about(2, 5), about(9, 12), about(2, 4)] { _ = notebook.ask(sample, question) }
  expect notebook.cost(sample) == 2
  expect notebook.recall(sample, "tor") == true and notebook.recall(sample, "to") == false
  expect notebook.recall(sample, "ka") is none
}

test "a reading with loose letters isn't judged, and is free" {
  var notebook = listing(["ka", "tor"])
  expect notebook.show_reading(sample) == :unfinished
  expect notebook.cost(sample) == 0
}

test "a wrong reading costs one question, however often it's shown" {
  var notebook = listing(["ka", "torkalu"])
  for _ in 0..2 { expect notebook.show_reading(sample) == :refused }
  expect notebook.cost(sample) == 1 and not notebook.is_solved(sample)
}

test "the right reading is accepted, even with an unused word on the list" {
  var notebook = listing(["kalu", "ork", "ka", "tor"])
  expect not notebook.is_solved(sample)
  expect notebook.show_reading(sample) == :accepted
  expect notebook.cost(sample) == 0 and notebook.is_solved(sample)
}

test "a saved question that runs off the stone is left out" {
  notebook = Notebook { questions: [about(16, 19), about(16, 18)] }
  expect notebook.answers(sample).map(answer => answer.letters) == ["ka"]
}
