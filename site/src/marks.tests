// What a pencil mark does to the spacing, the word notes and the reading.
import test_tabs { BrowserTab, css, open_tab }
import ./planting { open_doorstep_listing }
import ./playing {
  ask, bench_line, covered, flagged, mark_after, position, select, spacing, splice, write,
}

with test_tabs

const set_aside = "Your words cover the stone only by crossing a mark, so your marks are set aside."

// Each listed word's row, and then the count of loose letters, or the line that takes its place.
fn listed(tab: BrowserTab) -> List<Text> { tab.texts(css("#words li, #words > p")) }

fn show_reading(tab: BrowserTab) -> List<Text> {
  tab.click("Show him your reading")
  tab.texts(css(".result, .is-refusing"))
}

test "pencil marks never affect his answers" {
  tab = open_tab("/")
  mark_after(tab, [0, 2, 5])
  expect [ask(tab, 0, 2), ask(tab, 3, 5)] == ["Yes.", "No."]
  expect tab.count(css(".mark")) == 3
}

test "a mark takes a word from one place for nothing, until it's rubbed out" {
  tab = open_tab("/?stone=7")
  write(tab, 58, 61)
  unmarked: List<Text> = ["besh ×3 not asked", "92 letters are not yet in a word."]
  expect listed(tab) == unmarked
  mark_after(tab, [91])
  for _ in 0..2 {
    expect listed(tab) == ["besh ×2 not asked", "96 letters are not yet in a word."]
    expect tab.texts(css("#cost")) == ["0 questions"]
    tab.reload()
  }

  mark_after(tab, [91])
  expect listed(tab) == unmarked
}

test "a mark lets shorter words into the place of a long one, and their notes follow" {
  tab = open_doorstep_listing(["selami", "sel", "ami"])
  expect listed(tab) == [
    "selami ×2 made of your other words",
    "sel ×0 crowded out by other words",
    "ami ×2 not asked",
    "12 letters are not yet in a word.",
  ]
  mark_after(tab, [5])
  expect spacing(tab) == "tor sel ami k/un selami ku/n ami ami tor"
  expect listed(tab) == [
    "selami ×1 made of your other words",
    "sel ×1 real words appear twice",
    "ami ×3 not asked",
    "12 letters are not yet in a word.",
  ]
}

test "a word whose only place is marked is split by the marks, even after a yes" {
  tab = open_doorstep_listing(["mikun", "kunami"])
  expect listed(tab) == [
    "mikun ×1 real words appear twice",
    "kunami ×1 real words appear twice",
    "19 letters are not yet in a word.",
  ]
  mark_after(tab, [20])
  marked: List<Text> = [
    "mikun ×2 not asked",
    "kunami ×0 split by your marks",
    "20 letters are not yet in a word.",
  ]
  expect listed(tab) == marked and tab.texts(css("#words .against")) == ["split by your marks"]
  expect ask(tab, 18, 23) == "Yes."
  expect listed(tab) == marked and flagged(tab) == []
}

test "a word is crowded out while it has an unmarked place, and a no outranks a split" {
  tab = open_doorstep_listing(["selami", "elam"])
  mark_after(tab, [5])
  expect listed(tab) == [
    "selami ×1 real words appear twice",
    "elam ×0 crowded out by other words",
    "24 letters are not yet in a word.",
  ]
  mark_after(tab, [14])
  expect listed(tab) == [
    "selami ×0 split by your marks",
    "elam ×0 split by your marks",
    "30 letters are not yet in a word.",
  ]
  ask(tab, 4, 7)
  expect listed(tab)[1] == "elam ×0 he said no"
}

test "a split word is still made of your other words, and still flags a no" {
  tab = open_doorstep_listing(["torsel", "tor", "sel"])
  mark_after(tab, [0, 3, 12])
  expect listed(tab)[0] == "torsel ×0 made of your other words"
  ask(tab, 3, 5)
  expect flagged(tab) == ["sel no your words divide this"]
}

test "a mark at a word's end, or between loose letters, moves no letter" {
  tab = open_doorstep_listing(["kun"])
  before = List.filled_by(30, at => position(tab, at))
  mark_after(tab, [8, 11, 24])
  expect tab.count(css(".mark")) == 3 and tab.count(css(".wedge")) == 4
  expect List.filled_by(30, at => position(tab, at)) == before
  expect listed(tab) == ["kun ×2 not asked", "24 letters are not yet in a word."]
}

test "letters across a mark can still be selected, asked about, written down and spliced" {
  tab = open_tab("/")
  mark_after(tab, [0])
  select(tab, 27, 29)
  expect covered(tab, "echo") == ["0-2"]
  select(tab, 0, 2)
  expect tab.is_visible("Appears 2 times.")
  expect ask(tab, 0, 2) == "Yes."
  tab.click("Write it down")
  expect listed(tab) == ["tor ×1 real words appear twice", "27 letters are not yet in a word."]
  expect spacing(tab) == "torselamik/unselamiku/namiami tor"
  splice(tab, (0, 2), (0, 2))
  expect bench_line(tab) == "Must be yes: tor · tor."
}

test "marks where the spaces go don't get in the way of the right reading" {
  tab = open_tab("/")
  mark_after(tab, [2, 8, 23])
  for (first, last) in [(0, 2), (3, 8), (9, 11), (21, 23)] { write(tab, first, last) }
  expect listed(tab)
    == ["tor ×2 not asked", "selami ×2 not asked", "kun ×2 not asked", "ami ×2 not asked"]
  tab.click("Show him your reading")
  expect tab.texts(css(".result")) == ["Read in 0 questions."]
}

test "the reading, and its warning, follow the marks" {
  tab = open_doorstep_listing(["tor", "selami", "kun", "ami", "amiami"])
  expect bench_line(tab) == "Can't be right: it uses amiami only once."
  mark_after(tab, [0, 23])
  expect tab.is_visible(set_aside)
  expect bench_line(tab) == "Can't be right: it uses amiami only once."
  mark_after(tab, [0])
  expect bench_line(tab) == ""
  tab.click("Show him your reading")
  expect tab.texts(css(".result")) == ["Read in 0 questions."]
}

test "the last real word sets a wrong mark aside, which stays drawn and saved" {
  tab = open_tab("/")
  mark_after(tab, [5])
  for _ in 0..3 { tab.click("Dig for a shard") }
  expect listed(tab) == [
    "tor ×2 found on a shard",
    "selami ×1 found on a shard",
    "kun ×2 found on a shard",
    "12 letters are not yet in a word.",
  ]
  tab.click("Dig for a shard")
  for _ in 0..2 {
    expect listed(tab) == [
      "tor ×2 found on a shard",
      "selami ×2 found on a shard",
      "kun ×2 found on a shard",
      "ami ×2 found on a shard",
      set_aside,
    ]
    expect tab.count(css(".mark")) == 1
    tab.reload()
  }

  expect show_reading(tab) == ["Read in 12 questions."]
}

test "shards read the King's Stele in spite of a wrong mark" {
  tab = open_tab("/?stone=7")
  mark_after(tab, [49])
  for _ in 0..12 { tab.click("Dig for a shard") }
  expect show_reading(tab) == ["Read in 36 questions."]
}

test "marks are set aside for a wrong list just as for the right one" {
  tab = open_tab("/")
  mark_after(tab, [0])
  for (first, last) in [(0, 2), (3, 5), (6, 8), (9, 11)] { write(tab, first, last) }
  expect listed(tab)
    == ["tor ×2 not asked", "sel ×2 not asked", "ami ×4 not asked", "kun ×2 not asked", set_aside]
  expect bench_line(tab) == "" and show_reading(tab) == ["No."]
  expect tab.texts(css("#cost")) == ["1 question"] and tab.is_visible(set_aside)
  tab.click("Erase sel")
  write(tab, 3, 8)
  expect tab.is_visible(set_aside) and bench_line(tab) == ""
  expect show_reading(tab) == ["Read in 1 question."]
}

test "a mark holds while the words cover the stone without crossing it, or can't cover it at all" {
  tab = open_doorstep_listing(["tor", "selami", "kun", "ami", "sel"])
  mark_after(tab, [5])
  expect listed(tab) == [
    "tor ×2 not asked",
    "selami ×1 made of your other words",
    "kun ×2 not asked",
    "ami ×3 not asked",
    "sel ×1 real words appear twice",
  ]
  tab.click("Erase sel")
  expect listed(tab) == [
    "tor ×2 not asked",
    "selami ×2 not asked",
    "kun ×2 not asked",
    "ami ×2 not asked",
    set_aside,
  ]
  tab.click("Erase kun")
  expect listed(tab) == [
    "tor ×2 not asked",
    "selami ×1 real words appear twice",
    "ami ×3 not asked",
    "9 letters are not yet in a word.",
  ]
}

test "all the marks are set aside together, and not just the one that has to be crossed" {
  tab = open_doorstep_listing(["tor", "selami", "kun", "ami", "selamikun"])
  mark_after(tab, [8, 17])
  expect tab.texts(css(".uses")) == ["×2", "×2", "×2", "×2", "×0"]
  mark_after(tab, [0])
  expect listed(tab) == [
    "tor ×2 not asked",
    "selami ×0 crowded out by other words",
    "kun ×0 crowded out by other words",
    "ami ×2 not asked",
    "selamikun ×2 made of your other words",
    set_aside,
  ]
  mark_after(tab, [0])
  expect show_reading(tab) == ["Read in 0 questions."]
}

test "marks that are set aside split no word" {
  tab = open_doorstep_listing(["tor", "selami", "kun", "ami", "elam"])
  mark_after(tab, [5, 14])
  expect listed(tab)[4..] == ["elam ×0 crowded out by other words", set_aside]
  tab.click("Erase tor")
  expect listed(tab)[3] == "elam ×0 split by your marks"
}
