import ../fixtures { about }
import ./question { Question, Stretch }

const doorstep = Stone(["tor", "selami", "kun", "selami", "kun", "ami", "ami", "tor"])

// Only the letters and what he said of them matter here, so every answer has the same question.
fn heard(yeses: [Text], noes: [Text]) -> Findings {
  question = about(0, 0)
  answers = (yeses + noes).map(letters => Answer { question, letters, is_yes: yeses.has(letters) })
  Findings { answers, shards: [] }
}

test "the longest first part is taken, unless it leads to a dead end" {
  findings = heard(["ka", "kalu", "lumi", "lu"], [])
  expect findings.forecast("kaluka") == :yes(["kalu", "ka"])
  expect findings.forecast("kalumi") == :yes(["ka", "lumi"])
}

test "letters may be used more than once to rule themselves out, and anywhere in the no" {
  expect heard([], ["selsel"]).forecast("sel") == :no("selsel")
  expect heard(["tor"], ["seltortorsel"]).forecast("sel") == :no("seltortorsel")
  expect heard(["tor"], ["torselami"]).forecast("sel") is none
}

test "nothing is inferred beyond sure letters and one no" {
  expect heard(["mar"], ["martu"]).forecast("tumar") is none
  expect heard(["kunami", "kun"], []).forecast("ami") is none
  expect heard(["kun"], ["sel"]).forecast("kunsel") is none
}

// Runs of one to three of the doorstep's ten syllables, so that questions often overlap.
data Run { first: u8, more: u8 } where first < 10 and more < 3
type Step = ask(Run, Run?) | dig

fn Run.stretch(self) -> Stretch {
  Stretch { from: 3 * Size(@first), to: min(30, 3 * Size(@first + @more + 1)) }
}

fn notes_after(steps: [Step]) -> Notebook {
  var notes = Notebook {}
  for step in steps {
    match step {
      :ask(first, second) => {
        question = Question { first: first.stretch(), second: second.map(run => run.stretch()) }
        _ = notes.ask(doorstep, question)
      }
      :dig => _ = notes.dig(doorstep)
    }
  }

  notes
}

// Every run of up to three syllables, whether or not it's on the stone.
fn short_runs() -> List<Text> {
  syllables: List<Text> = ["tor", "sel", "ami", "kun"]
  pairs = syllables.flat_map(first => syllables.map(second => first + second))
  syllables + pairs + pairs.flat_map(pair => syllables.map(third => pair + third))
}

// A slow model, which tries each first part from the longest down.
fn cut_into(parts: [Text], letters: Str) -> List<Text>? {
  if letters.is_empty() { return [] }
  for size in reverse 1..=letters.size {
    first: Text = letters[..size]
    if parts.has(first) and cut_into(parts, letters[size..]) is some(rest) { return [first] + rest }
  }

  none
}

fn plain_sure(findings: Findings) -> List<Text> {
  var sure = findings.shards
  for answer in findings.answers {
    if answer.is_yes { sure.push(answer.letters) }
  }

  sure
}

fn plain_ruling_out(findings: Findings, letters: Text) -> Text? {
  for answer in findings.answers {
    if answer.is_yes { continue }
    if cut_into(plain_sure(findings) + [letters], answer.letters) is not none {
      return answer.letters
    }
  }

  none
}

fn plain_forecast(findings: Findings, letters: Text) -> Forecast? {
  if findings.answers.map(answer => answer.letters).has(letters) { return none }
  if cut_into(plain_sure(findings), letters) is some(parts) { return :yes(parts) }
  :no(try plain_ruling_out(findings, letters))
}

test "a forecast agrees with a plain model, and with what he goes on to say" (steps: List<Step>) {
  findings = Findings(notes_after(steps), doorstep)
  for letters in short_runs() {
    forecast = findings.forecast(letters)
    expect forecast == plain_forecast(findings, letters)
    if forecast is some(settled) { expect (settled is :yes(_)) == doorstep.says_yes(letters) }
  }
}

test "a word is ruled out, or is several, just when a plain model says so" (steps: List<Step>) {
  findings = Findings(notes_after(steps), doorstep)
  sure = plain_sure(findings)
  for word in short_runs() {
    expect findings.ruling_out(word) == plain_ruling_out(findings, word)
    expect findings.is_several_words(word) == sure.any(
      first => word.strip_prefix(first) is some(rest)
        and rest != ""
        and cut_into(sure, rest) is not none
    )
  }
}

fn plain_objection(findings: Findings, reading: [Text]) -> Objection? {
  for answer in findings.answers {
    if answer.is_yes == (cut_into(reading, answer.letters) is none) { return :conflict(answer) }
  }

  for shard in findings.shards {
    if not reading.has(shard) { return :left_out(shard) }
  }

  for word in reading {
    if reading.find(word) == reading.find_last(word) { return :used_once(word) }
  }

  used = Set.of(reading).size
  if used == 4 { none } else { :miscount(used) }
}

const readings: List<Text> = [
  "tor selami kun selami kun ami ami tor",
  "tor sel amikun sel amikun ami ami tor",
  "tor sel ami kun sel ami kun ami ami tor",
  "tor selamikun selamikun ami ami tor",
  "torselami kun selami kun amiami tor",
  "tor se l ami kun se l ami kun ami ami tor",
  "torselamikunselamikunamiamitor",
]

test "a warning agrees with a plain model, and the true reading gets none" (steps: List<Step>) {
  findings = Findings(notes_after(steps), doorstep)
  for spaced in readings {
    reading: List<Text> = spaced.words().list().map(word => "{word}")
    objection = findings.objection_to(reading, 4)
    expect objection == plain_objection(findings, reading)
    if doorstep.reads_as(reading) { expect objection is none }
  }
}
