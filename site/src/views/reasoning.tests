import test_tabs { BrowserTab, css, open_tab, role }
import ../fixtures { about }
import ../planting { open_doorstep_listing, plant_notes }
import ../playing { ask, bench_line, flagged, point_at, select, solve_doorstep, splice, write }
import ../rules/notebook { Notebook }

with test_tabs

fn cost(tab: BrowserTab) -> Text { tab.texts(css("#cost")).join("") }

test "a selection of sure letters must be yes, and can still be asked about at the usual price" {
  tab = open_tab("/")
  ask(tab, 0, 2)
  ask(tab, 9, 11)
  splice(tab, (9, 11), (0, 2))
  expect bench_line(tab) == "Must be yes: kun · tor."
  expect tab.texts(css(".remark")) == ["Those? Ask, if you want to know."]
  expect tab.is_visible(role(:img, "The stonecutter, waiting")) and cost(tab) == "2 questions"
  tab.click("Ask him")
  expect tab.texts(css(".remark strong")) == ["Yes."]
  expect bench_line(tab) == "" and cost(tab) == "3 questions"

  select(tab, 21, 23)
  expect bench_line(tab) == ""
  tab.click("Ask him")
  ask(tab, 18, 23)
  select(tab, 18, 26)
  expect bench_line(tab) == "Must be yes: kunami · ami."
}

test "an erased shard is still sure, and a splice counts as its joined letters" {
  tab = open_tab("/")
  tab.click("Dig for a shard")
  tab.click("Erase tor")
  splice(tab, (0, 2), (3, 5))
  tab.click("Ask him")
  select(tab, 3, 5)
  expect bench_line(tab) == "Must be no: he refused torsel."
  select(tab, 0, 2)
  expect bench_line(tab) == "Must be yes: tor." and cost(tab) == "4 questions"
}

test "only the words that a reading uses count against it, but the whole list flags an answer" {
  tab = open_doorstep_listing(["tor", "sel", "ami", "kun"])
  expect tab.is_visible("Show him your reading") and bench_line(tab) == ""
  ask(tab, 0, 5)
  tab.click("Clear")
  expect bench_line(tab) == "Can't be right: he said no to torsel."
  write(tab, 3, 8)
  expect bench_line(tab) == "" and flagged(tab) == ["torsel no your words divide this"]
  tab.click("Show him your reading")
  expect tab.texts(css(".result")) == ["Read in 1 question."] and flagged(tab) == []
}

test "a reading gets its first warning, after the selection's line, and can still be shown" {
  tab = open_doorstep_listing(["tor", "selamikun", "amiami"])
  expect bench_line(tab) == "Can't be right: it uses amiami only once."
  tab.click("Erase amiami")
  expect bench_line(tab) == ""
  write(tab, 21, 23)
  expect bench_line(tab) == "Can't be right: he knows 4 words, not 3."
  tab.click("Dig for a shard")
  expect bench_line(tab) == "Can't be right: it leaves out selami."
  ask(tab, 9, 11)
  expect bench_line(tab) == "Can't be right: he said yes to kun."
  expect tab.texts(css("#words li"))[1] == "selamikun ×2 more than one word"
  select(tab, 3, 11)
  expect bench_line(tab) == "Must be yes: selami · kun."
  tab.click("Show him your reading")
  expect tab.has_text(css(".remark"), "No. That isn't where the spaces go.")
  expect bench_line(tab) == "" and cost(tab) == "5 questions"
}

test "the line follows a drag, from 200 saved questions on the King's Stele" {
  var notes = Notebook {}

  // These are every stretch that begins at the first letter or the second, up to 100 letters long.
  for first in 0..2 {
    for last in first..first + 100 { notes.questions.push(about(first, last)) }
  }

  tab = open_tab("/?stone=7")
  plant_notes(tab, 7, notes)
  expect cost(tab) == "200 questions"
  point_at(tab, 3)
  tab.pointer_down()
  point_at(tab, 4)
  expect bench_line(tab) == "Must be no: he refused martu."
  point_at(tab, 7)
  expect bench_line(tab) == ""
  point_at(tab, 8)
  expect bench_line(tab) == "Must be no: he refused martumarh."
}

test "the line comes into a status that's there already, so that a screen reader hears it" {
  tab = open_tab("/")
  tab.click("Dig for a shard")
  expect tab.attribute(css(".reasoning"), "role") == "status" and bench_line(tab) == ""
  tab.click("Select tor")
  expect tab.texts(css(".reasoning[role=status]")) == ["Must be yes: tor."]
}

test "the line goes once the stone is read, even if another tab reads it" {
  (tab, other) = (open_tab("/"), open_tab("/"))
  ask(tab, 21, 23)
  select(tab, 21, 26)
  expect bench_line(tab) == "Must be yes: ami · ami."
  solve_doorstep(other)
  expect bench_line(tab) == ""
}
