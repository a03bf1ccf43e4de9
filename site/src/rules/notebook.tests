import ../fixtures { about, listing, spliced }

// Its letters are katorkalutorkaluka.
const sample = Stone(["ka", "tor", "kalu", "tor", "kalu", "ka"])

test "a word may run across a splice, whose order matters" {
  var notebook = Notebook {}
  expect notebook.ask(sample, spliced(about(0, 1), about(7, 8))).is_yes
  expect not notebook.ask(sample, spliced(about(7, 8), about(0, 1))).is_yes
  expect notebook.answers(sample).map(answer => answer.letters) == ["kalu", "luka"]
}

test "the same letters from another place cost nothing more" {
  var notebook = Notebook {}
  for question in [about(2, 4), about(9, 11), about(2, 3)] { _ = notebook.ask(sample, question) }
  expect notebook.cost(sample) == 2
  expect notebook.recall(sample, "tor") == true and notebook.recall(sample, "to") == false
  expect notebook.recall(sample, "ka") is none
}

test "a reading with loose letters isn't judged, and is free" {
  var notebook = listing(["ka", "tor"])
  expect notebook.show_reading(sample) == :unfinished
  expect notebook.cost(sample) == 0
}

test "a wrong reading costs one question, however often it's shown" {
  var notebook = listing(["ka", "torkalu"])
  for _ in 0..2 { expect notebook.show_reading(sample) == :refused }
  expect notebook.cost(sample) == 1 and not notebook.is_solved(sample)
}

test "the right reading is accepted, even with an unused word on the list" {
  var notebook = listing(["kalu", "ork", "ka", "tor"])
  expect not notebook.is_solved(sample)
  expect notebook.show_reading(sample) == :accepted
  expect notebook.cost(sample) == 0 and notebook.is_solved(sample)
}

test "marks can turn a wrong reading into the right one" {
  var notebook = listing(["ka", "tor", "kalu", "torkalu"])
  for (at, verdict) in [(2, Verdict.refused), (5, :refused), (12, :accepted)] {
    notebook.pencil.toggle_mark(at)
    expect notebook.show_reading(sample) == verdict
  }

  expect notebook.cost(sample) == 2
}

test "the real words win at no cost, wherever the marks are" (gaps: List<u8>) {
  var notebook = listing(["ka", "tor", "kalu"])
  for gap in gaps { notebook.pencil.toggle_mark(gap % 19) }
  expect notebook.stage(sample) == :ready
  expect notebook.show_reading(sample) == :accepted and notebook.cost(sample) == 0
}

test "a saved question that runs off the stone is left out" {
  notebook = Notebook { questions: [about(16, 18), about(16, 17)] }
  expect notebook.answers(sample).map(answer => answer.letters) == ["ka"]
}

// These are few, so that steps often repeat one another, and lists often cover the stone.
table Fragment | first: Size | last: Size {
  ka           | 0           | 1
  tor          | 2           | 4
  kalu         | 5           | 8
  lu           | 7           | 8
  torkalu      | 2           | 8
}

type Step = ask(Fragment, Fragment?) | write(Fragment) | erase(Fragment) | mark(u8) | dig | show

// A slow model of the stonecutter, which tries every word at every step.
fn is_made_of(words: [Text], letters: Str) -> Bool {
  letters.is_empty()
    or words.any(word => letters.strip_prefix(word) is some(rest) and is_made_of(words, rest))
}

// A plain model of a game on the sample, which keeps its answers and its bills as it goes.
data Game {
  listed: List<Text> = [],
  marks: Set<Int> = Set(),
  heard: List<(Text, Bool)> = [],
  shards: List<Text> = [],
  bills: Map<Text, Int> = Map(),
  has_won: Bool = false,
}

fn Game.follow(edit self, step: Step) {
  real_words: List<Text> = ["ka", "tor", "kalu"]
  match step {
    :ask(first, second) => {
      letters = "{first.name}{second?.name else ""}"
      answer = (letters, is_made_of(real_words, letters))
      if not @heard.has(answer) { @heard.push(answer) }
      @bills["question {letters}"] = 1
    }
    :write(word) => if not @listed.has(word.name) { @listed.push(word.name) }
    :erase(word) => @listed.retain(other => other != word.name)
    :mark(at) => if @marks.has(at) { _ = @marks.swap_remove(at) } else { @marks.add(at) }
    :dig => {
      missing = (@shards + real_words).filter(word => not @listed.has(word))
      word = (missing + real_words.filter(word => not @shards.has(word))).first() else return
      if not @listed.has(word) { @listed.push(word) }
      if not @shards.has(word) { @shards.push(word) }
      @bills["shard {word}"] = 3
    }
    :show => if @reading() is some(reading) {
      if reading == "ka tor kalu tor kalu ka " { @has_won = true } else { @bills[reading] = 1 }
    }
  }
}

// If no reading keeps off the marks, it's the one that there would be without them.
fn Game.reading(self) -> Text? {
  @reading_from(0) else Game { ..self, marks: Set() }.reading_from(0)
}

// Tries the longest word first, and none that has a mark inside it.
fn Game.reading_from(self, at: Int) -> Text? {
  if at == sample.letters.size { return "" }
  for word in @listed.sorted_by(word => -word.size) {
    if not sample.letters[at..].starts_with(word) { continue }
    if @marks.any(mark => at < mark < at + word.size) { continue }
    if @reading_from(at + word.size) is some(rest) { return "{word} {rest}" }
  }

  none
}

fn Fragment.question(self) -> Question { about(@first, @last) }

fn Notebook.follow(edit self, step: Step) {
  match step {
    :ask(first, none) => _ = @ask(sample, first.question())
    :ask(first, some(second)) => _ = @ask(sample, spliced(first.question(), second.question()))
    :write(word) => @pencil.write(word.name)
    :erase(word) => @pencil.erase(word.name)
    :mark(at) => @pencil.toggle_mark(at)
    :dig => _ = @dig(sample)
    :show => _ = @show_reading(sample)
  }
}

test "rubbing out a mark gives the spacing of a game in which it was never made" (
  before: List<Step>,
  after: List<Step>,
  gap: u8,
) {
  at = gap % 17 + 1
  var marked = Notebook {}, unmarked = Notebook {}
  for step in before + [Step.mark(at)] + after + [Step.mark(at)] { marked.follow(step) }
  for step in before + after { unmarked.follow(step) }
  expect marked.spacing(sample).pieces == unmarked.spacing(sample).pieces
}

test "a notebook agrees with a plain model after every step, and after it's saved" (
  steps: List<Step>,
) {
  var notebook = Notebook {}, model = Game {}
  for step in steps {
    notebook.follow(step)
    model.follow(step)
    expect notebook.answers(sample).map(answer => (answer.letters, answer.is_yes)) == model.heard
    expect notebook.pencil.words() == model.listed
    expect notebook.cost(sample) == model.bills.values().sum()
    expect notebook.is_solved(sample) == model.has_won
    pieces = notebook.spacing(sample).pieces
    expect pieces.all(piece => piece.is_word) == (model.reading() is not none)
    if model.reading() is some(reading) {
      expect pieces.map(piece => "{piece.text} ").join("") == reading
    }

    expect notebook.spacing(sample).are_marks_set_aside
      == (model.reading() != model.reading_from(0))
  }

  expect json.decode<Notebook>(json.encode(notebook)) == notebook
}
