import test_tabs { BrowserTab, css, open_tab }
import ../fixtures { about, listing, spliced }
import ../planting { open_doorstep_listing, open_doorstep_with }
import ../playing { ask, covered, flagged, press_keys, select, solve_doorstep, write }
import ../rules/notebook { Notebook }

with test_tabs

test "he says yes to one word or several, and no to part of one" {
  tab = open_tab("/")
  expect tab.is_disabled("Ask him") and tab.is_disabled("Splice")
  expect [ask(tab, 0, 2), ask(tab, 3, 11), ask(tab, 3, 5)] == ["Yes.", "Yes.", "No."]
  tab.reload()
  expect tab.texts(css(".answer")) == ["sel no", "selamikun yes", "tor yes"]
  expect tab.texts(css("#cost")) == ["3 questions"]
}

test "his answer shows only beside the letters that it was about, and asking again is free" {
  tab = open_tab("/")
  expect ask(tab, 0, 2) == "Yes."
  select(tab, 6, 8)
  expect tab.count(css(".remark strong")) == 0
  expect tray(tab) == ["ami", "Appears 4 times."]
  expect ask(tab, 27, 29) == "Yes."
  expect tab.texts(css("#cost")) == ["1 question"]
}

// The letters on the bench, and then the advice or the button that's beside them.
fn tray(tab: BrowserTab) -> List<Text> { tab.texts(css(".tray > *")) }

test "the bench's advice follows each step of a tap, a splice and the pencil" {
  tab = open_tab("/")
  first_advice = "Drag across some letters, or tap the first and then the last."
  expect tray(tab) == [first_advice]
  select(tab, 0, 0)
  expect tray(tab) == ["t", "Tap another letter to end the stretch there."]
  select(tab, 5, 5)
  expect tray(tab) == ["torsel", "Appears only here."]
  tab.click("Splice")
  expect tray(tab) == ["torsel", "Now select a second stretch to join to it."]
  select(tab, 6, 8)
  expect tray(tab) == ["torsel", "ami", "He reads a splice as one run of letters."]
  tab.click("Pencil")
  expect tray(tab) == ["Tap between two letters to make a mark, or to rub one out."]
  tab.click("Pencil")
  expect tray(tab) == [first_advice] and tab.attribute("Splice", "aria-pressed") == "false"
  expect tab.is_disabled("Splice")
}

test "he greets, refuses and then asks for a reading, whose button makes way for a splice" {
  tab = open_tab("/")
  expect tab.texts(css(".remark"))
    == ["Find the words. I'll say only if a stretch divides wholly into words."]
  ask(tab, 0, 1)
  expect tab.texts(css(".remark")) == ["No. However I cut that, something is left over."]
  write(tab, 0, 28)
  expect tab.texts(css("#loose")) == ["1 letter is not yet in a word."]
  write(tab, 29, 29)
  expect tab.texts(css(".remark")) == ["No letters left over? Then show me how you read it."]
  select(tab, 0, 2)
  tab.click("Splice")
  expect not tab.is_visible("Show him your reading")
  tab.click("Splice")
  expect tray(tab) == ["tor", "Show him your reading"]
}

test "a splice is read as one run, and can be brought back from the notebook" {
  tab = open_tab("/")
  select(tab, 3, 5)
  tab.click("Splice")
  expect tab.is_disabled("Ask him")
  expect ask(tab, 24, 26) == "Yes."
  expect ask(tab, 0, 1) == "No."
  expect tab.texts(css(".answer")) == ["to no", "sel+ami yes"]
  tab.click(css(".answer.is-yes"))
  expect covered(tab, "held") == ["3-5"] and covered(tab, "selected") == ["24-26"]
  expect tab.texts(css(".rubbing")) == ["sel", "ami"]
  tab.click("Clear")
  expect tab.count(css(".rubbing")) == 0
}

test "a listed word, or an answer about one stretch, can be the second half of a splice" {
  tab = open_doorstep_listing(["tor", "kun"])
  select(tab, 0, 2)
  for button in ["Splice", "Select tor", "Select kun"] { tab.click(button) }
  expect tab.texts(css(".rubbing")) == ["tor", "kun"]
  tab.click("Ask him")
  expect tab.texts(css(".answer")) == ["tor+kun yes"]
  tab.click("Select kun")
  expect tab.texts(css(".rubbing")) == ["kun"]
  tab.click("Ask him")
  select(tab, 21, 23)
  for button in ["Splice", "kun yes"] { tab.click(button) }
  expect tab.texts(css(".rubbing")) == ["ami", "kun"]
  tab.click("tor+kun yes")
  expect tab.texts(css(".rubbing")) == ["tor", "kun"]
  expect tab.texts(css("#cost")) == ["2 questions"]
}

test "a clicked word is its first appearance, and stays in a splice after it's erased" {
  tab = open_tab("/")
  write(tab, 9, 11)
  select(tab, 18, 20)
  for button in ["Splice", "Select kun"] { tab.click(button) }
  expect covered(tab, "held") == ["18-19", "20-20"]
  expect covered(tab, "selected") == ["9-9", "10-11"]
  tab.click("Erase kun")
  expect tab.texts(css(".rubbing")) == ["kun", "kun"]
  tab.click("Ask him")
  expect flagged(tab) == ["kun+kun yes not in your words yet"]
}

test "clicking a word or an answer puts the pencil down" {
  tab = open_tab("/")
  write(tab, 0, 2)
  ask(tab, 9, 11)
  for (button, letters) in [("Select tor", "tor"), ("kun yes", "kun")] {
    tab.click("Pencil")
    expect tab.attribute("Pencil", "aria-pressed") == "true"
    tab.click(button)
    expect tab.attribute("Pencil", "aria-pressed") == "false"
    expect tab.texts(css(".rubbing")) == [letters]
  }

  expect tab.texts(css(".remark")) == ["Yes. That divides wholly into words I know."]
  expect tab.count(css(".mark")) == 0 and tab.texts(css("#cost")) == ["1 question"]
}

test "a reading can be shown once no letter is loose, and a wrong one costs a question" {
  set_time_limit(120s)
  tab = open_tab("/")
  write(tab, 0, 2)
  write(tab, 3, 11)
  expect tab.texts(css("#loose")) == ["6 letters are not yet in a word."]
  expect not tab.is_visible("Show him your reading")
  write(tab, 21, 23)
  tab.click("Show him your reading")
  expect tab.texts(css(".spent")) == ["1 went on a wrong reading."]
  expect tab.has_text(css(".remark"), "No. That isn't where the spaces go.")
  expect tab.texts(css("#cost")) == ["1 question"]
  expect not tab.is_visible("Show him your reading")

  tab.click("Erase selamikun")
  write(tab, 3, 8)
  write(tab, 9, 11)
  tab.click("Show him your reading")
  expect tab.texts(css(".result")) == ["Read in 1 question."]
  expect tab.name_of(css(".result .laurels")) == "3 of 3 laurels"
}

test "he refuses a wrong reading aloud, even just after he has said yes to a stretch" {
  tab = open_tab("/")
  for (first, last) in [(0, 2), (3, 11), (21, 23)] { write(tab, first, last) }
  expect ask(tab, 0, 2) == "Yes."
  tab.click("Show him your reading")
  expect tab.has_text(css(".remark"), "No. That isn't where the spaces go.")
}

test "one question over the allowance loses a laurel" {
  set_time_limit(120s)
  tab = open_tab("/")
  expect tab.texts(css("#allowance"))
    == ["Three laurels for up to 5 questions, and two for up to 10."]
  for last in 1..=6 { ask(tab, 0, last) }
  solve_doorstep(tab)
  tab.reload()
  expect tab.texts(css(".remark strong")) == ["Well read."]
  expect tab.name_of(css(".result .laurels")) == "2 of 3 laurels"
  expect tab.count(css(".result .earned")) == 2 and tab.texts(css("nav .read")) == ["••"]
}

test "once a stone has been read, no key changes its score" {
  tab = open_tab("/")
  for _ in 0..4 { tab.click("Dig for a shard") }
  tab.click("Show him your reading")
  press_keys(tab, "space a")
  expect tab.texts(css(".result")) == ["Read in 12 questions."] and tab.count(css(".answer")) == 0
}

test "each different wrong reading costs a question" {
  tab = open_tab("/")
  for (first, last) in [(0, 14), (15, 29)] { write(tab, first, last) }
  tab.click("Show him your reading")
  write(tab, 0, 29)
  tab.click("Show him your reading")
  expect tab.texts(css(".spent")) == ["2 went on wrong readings."]
  expect tab.texts(css("#cost")) == ["2 questions"]
}

// The doorstep's words are all made of these, so many runs of them divide, and many don't.
const syllables: List<Text> = ["tor", "sel", "ami", "kun", "sel", "ami", "kun", "ami", "ami", "tor"]

type Syllable = Int where 0 <= it < 10
data Run { one_end: Syllable, other_end: Syllable }
type Move = ask(Run, Run?) | write(Run) | mark(Syllable) | reload
type Moves = List<Move> where it.size <= 6

fn Run.first(self) -> Int { min(@one_end, @other_end) }

fn Run.last(self) -> Int { max(@one_end, @other_end) }

fn Run.letters(self) -> Text { syllables[@first()..@last() + 1].join("") }

fn doorstep_divides(letters: Str) -> Bool {
  letters.is_empty()
    or ["tor", "selami", "kun", "ami"].any(
      word => letters.strip_prefix(word) is some(rest) and doorstep_divides(rest)
    )
}

// The doorstep has ten letters to a row.
fn press_space_at(tab: BrowserTab, at: Int) {
  cursor = tab.texts(css("#cursor"))[0].cut_last(' ').1?.to_int() else panic("no cursor")
  tab.focus(css("#inscription"))
  (rows, columns) = (at / 10 - (cursor - 1) / 10, at % 10 - (cursor - 1) % 10)
  for _ in 0..rows.abs() {
    tab.press(if rows > 0 { "down" } else { "up" })
  }

  for _ in 0..columns.abs() {
    tab.press(if columns > 0 { "right" } else { "left" })
  }

  tab.press("space")
}

fn Run.select(self, tab: BrowserTab) {
  press_space_at(tab, 3 * @first())
  press_space_at(tab, 3 * @last() + 2)
}

test "whatever is written, marked or reloaded, the page shows each true answer once" (
  moves: Moves,
) {
  set_time_limit(120s)
  tab = open_tab("/")
  var heard = Map<Text, Text>()
  for move in moves {
    tab.press("escape")
    match move {
      :ask(first, second) => {
        first.select(tab)
        var shown = first.letters()
        if second is some(joined) {
          tab.press("s")
          joined.select(tab)
          shown.add("+{joined.letters()}")
        }

        tab.press("a")
        letters = shown.replace("+", "")
        is_yes = doorstep_divides(letters)
        expect tab.texts(css(".remark strong")) == [if is_yes { "Yes." } else { "No." }]
        if not heard.has(letters) {
          heard[letters] = "{shown} {if is_yes { "yes" } else { "no" }}"
        }
      }
      :write(run) => {
        run.select(tab)
        tab.press("w")
        expect tab.is_visible("Erase {run.letters()}")
      }
      :mark(syllable) => {
        tab.press("p")
        press_space_at(tab, 3 * syllable + 1)
        tab.press("p")
      }
      :reload => tab.reload()
    }

    expect tab.texts(css(".answer")) == heard.values().reversed()
    expect tab.texts(css("#cost")) == [heard.size.with_noun("question", "questions")]
  }
}

// What a player may do between writing their last word and showing the reading.
type Fidget = tap(Syllable) | select(Run) | ask | splice | pencil | choose_word
type Fidgets = List<Fidget> where it.size <= 4

fn Fidget.do_in(self, tab: BrowserTab) {
  match self {
    :tap(syllable) => press_space_at(tab, 3 * syllable)
    :select(run) => run.select(tab)
    :ask => tab.press("a")
    :splice => tab.press("s")
    :pencil => tab.press("p")
    :choose_word => tab.click("Select tor")
  }
}

test "whatever is in hand when a reading is shown, what he says next is his verdict on it" (
  fidgets: Fidgets,
  is_right: Bool,
) {
  set_time_limit(120s)
  words: List<Text> = if is_right {
    ["tor", "selami", "kun", "ami"]
  } else {
    ["tor", "sel", "kun", "ami"]
  }

  tab = open_doorstep_listing(words)
  for fidget in fidgets { fidget.do_in(tab) }

  // A splice takes the button's place.
  if tab.attribute("Splice", "aria-pressed") == "true" { tab.press("s") }
  tab.click("Show him your reading")
  expect tab.has_text(
    css(".remark"),
    if is_right { "Well read." } else { "No. That isn't where the spaces go." },
  )
}

// The ways to choose letters.
table Pick     | letters: Str {
  stone        | "sel"
  word         | "kun"
  answer       | "ami"
  whole_splice | "tor kun"
}

fn Pick.make_in(self, tab: BrowserTab) {
  match self {
    :stone => Run { one_end: 1, other_end: 1 }.select(tab)
    :word => tab.click("Select kun")
    :answer => tab.click("ami yes")
    :whole_splice => tab.click("tor+kun yes")
  }
}

type Act = pick(Pick) | splice | ask
type Acts = List<Act> where it.size <= 6

test "however a second half is chosen, the first stays from pressing Splice until he's asked" (
  first: Pick,
  acts: Acts,
) {
  set_time_limit(120s)
  notes = Notebook {
    ..listing(["kun"]),
    questions: [about(6, 8), spliced(about(0, 2), about(9, 11))],
  }

  tab = open_doorstep_with(notes)

  // `is_old` is for a splice that was taken whole from his answers, which the stone never adds to.
  var held: Text? = none, chosen: Text? = none, is_splicing = false, is_old = false
  for act in [Act.pick(first), Act.splice] + acts {
    match act {
      :pick(pick) => {
        pick.make_in(tab)
        if pick == :stone and is_old { is_splicing = false }
        if not is_splicing { held = none }
        (one, other) = pick.letters.cut(' ')
        is_old = other is not none
        if is_old { held = one }
        chosen = other else one
      }
      :splice => {
        tab.click("Splice")
        is_splicing = held is none
        is_old = false
        if is_splicing { held = chosen.take() } else { chosen = held.take() }
      }
      :ask => if chosen is not none {
        tab.click("Ask him")
        is_splicing = false
      }
    }

    expect tab.texts(css(".rubbing")) == [held, chosen].filter_map(half => half)
  }
}
