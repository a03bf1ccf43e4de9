import json
import test_tabs { css, open_tab, wait }
import ./fixtures { about, listing, relic_at, spliced }
import ./planting { Save, open_doorstep_listing, open_doorstep_with, plant, plant_notes, plant_text, saved_text }
import ./playing { Step, ask, follow, is_warned, position, select, solve_doorstep }
import ./rules/notebook { Notebook }
import ./rules/stone { Stone }
import ./stones/relic { Relic }

with test_tabs

const title = "hgroup h2"
const first_release_shelf: Str = embed "samples/first_shelf.json"
const unscreened_shelf: Str = embed "samples/unscreened_shelf.json"

test "an address that names no stone opens the doorstep" {
  tab = open_tab(
    each("/", "/?stone=0", "/?stone=-3", "/?stone=granite", "/?stone=9223372036854775807")
  )
  expect tab.texts(css(title)) == ["The Doorstep"] and tab.count(css(".letter")) == 30
  expect tab.address() == "/?stone=1"
}

// The stones' own tests pin them as native code, and this runs the page's JavaScript.
test "a link opens the stone that has its number" {
  number = each(1, 7, 8, 12, 13, 9223372036854775806)
  relic = relic_at(number)
  tab = open_tab("/?stone={number}")
  expect tab.name_of(css("#inscription")) == "The inscription: {relic.stone.letters}"
  expect tab.texts(css("#word-count")) == ["0 listed · he knows {relic.stone.vocabulary_size()}"]
}

test "notes that the first release saved still open beside their stones" {
  tab = open_tab("/")
  plant_text(tab, first_release_shelf)
  tab.visit("/")
  expect tab.texts(css(title)) == ["Quarry Stone 9"]
  expect tab.texts(css(".result")) == ["Read in 18 questions."]
  tab.click("The Well")
  expect tab.texts(css("#words li")) == ["lu ×6 found on a shard"]
  expect tab.texts(css(".answer")) == ["lu+ir no", "lu yes"]
  expect tab.texts(css("#cost")) == ["5 questions"] and tab.count(css(".mark")) == 1
}

test "a number whose stone was offensive opens its new one, and the same after a reload" {
  number = each(241, 311, 415, 561, 1485, 2494)
  carved = "The inscription: {relic_at(number).stone.letters}"
  tab = open_tab("/?stone={number}")
  expect tab.name_of(css("#inscription")) == carved
  tab.reload()
  expect tab.name_of(css("#inscription")) == carved
}

// It was saved with a question on 561, which was offensive then, and one on 562.
test "a stone that was replaced has an empty notebook, and its neighbor keeps its own" {
  tab = open_tab("/?stone=561")
  plant_text(tab, unscreened_shelf)
  tab.reload()
  expect tab.texts(css("#cost")) == ["0 questions"] and tab.count(css(".answer")) == 0
  tab.click("Try another")
  expect tab.texts(css("#cost")) == ["1 question"] and tab.texts(css(".answer")) == ["seso yes"]
}

test "reading a stone marks its link, and leads on to the next" {
  tab = open_tab("/")
  solve_doorstep(tab)
  tab.click("Next stone")
  expect tab.texts(css(title)) == ["The Well"] and tab.count(css("#words li")) == 0
  tab.click("The Doorstep, 3 of 3 laurels")
  expect tab.is_visible("Come in, stranger.")
}

test "the quarry's last stone leads round to its first" {
  tab = open_tab("/?stone=9223372036854775806")
  tab.click("Try another")
  expect tab.texts(css(title)) == ["Quarry Stone 8"] and tab.address() == "/?stone=8"
}

test "every link that leads on opens the stone after this one" {
  (number, next) = each(
    (6, 7),
    (7, 8),
    (8, 9),
    (9223372036854775805, 9223372036854775806),
    (9223372036854775806, 8),
  )
  won = Notebook { readings_shown: [relic_at(number).words()] }
  tab = open_tab("/?stone={number}")
  plant_notes(tab, number, won)
  tab.click(if number < 8 { "Next stone" } else { each("Next stone", "Try another") })
  expect tab.address() == "/?stone={next}"
}

test "a selection and its answer stay behind with their stone" {
  tab = open_tab("/?stone=7")
  expect ask(tab, 0, 2) == "Yes."
  select(tab, 80, 90)
  tab.click("The Doorstep")
  expect tab.count(css(".rubbing")) == 0 and tab.count(css(".answer")) == 0
  tab.back()
  expect tab.texts(css(".answer")) == ["mar yes"]
}

test "a later visit takes up the stone that was last worked on" {
  tab = open_tab("/")
  tab.click("The Quarry")
  tab.click("Try another")
  ask(tab, 0, 2)
  tab.click("The Well")
  ask(tab, 0, 1)
  tab.visit("/")
  expect tab.texts(css(title)) == ["The Well"]
  tab.click("The Quarry")
  expect tab.texts(css(title)) == ["Quarry Stone 9"]
}

test "the plain address opens the stone that was last played, and then names it" {
  first = open_tab("/?stone=3")
  ask(first, 0, 1)
  second = open_tab("/")
  expect second.texts(css(title)) == ["The Small Grave"] and second.address() == "/?stone=3"
}

test "whatever address was opened, it's then a link to the stone, and Back takes one step" {
  last_played = each(3, 12)
  tab = open_tab("/?stone=2")
  plant(tab, Save { last_played })
  tab.visit(
    each(
      "/",
      "/?stone",
      "/?stone=0",
      "/?stone=2.5",
      "/?stone=99999999999999999999",
      "/?from=mail#top",
    )
  )
  expect tab.address() == "/?stone={last_played}"
  friend = open_tab(tab.address(), browser: "friend")
  expect friend.texts(css(title)) == tab.texts(css(title))
  tab.back()
  expect tab.address() == "/?stone=2" and tab.texts(css(title)) == ["The Well"]
}

test "play in another tab doesn't swap the stone that the plain address opened" {
  (idle, busy) = (open_tab("/"), open_tab("/?stone=3"))
  busy.click("Dig for a shard")
  expect idle.texts(css(title)) == ["The Doorstep"]
}

test "on a phone the largest stone fits, and the bench is in reach" {
  tab = open_tab("/?stone=7")
  tab.resize(360, 700)
  wait(2s)
  expect not tab.overflows_horizontally(css("html"))
  expect tab.bounding_box("Ask him").y < 660.0
  expect position(tab, 8).1 < position(tab, 9).1
  expect ask(tab, 8, 10) == "Yes."
}

test "choosing a tall stone on a phone doesn't scroll the top bar away" {
  tab = open_tab("/")
  tab.resize(360, 640)
  tab.click("The King's Stele")
  expect tab.bounding_box(css("h1")).y >= 0.0
}

test "nothing that's done at random breaks the page" {
  set_time_limit(180s)
  open_tab("/?stone=3").run_random_steps(60)
}

test "starting over wipes only the stone in play" {
  tab = open_tab("/?stone=1")
  tab.click("Dig for a shard")
  tab.click("The Well")
  tab.click("Dig for a shard")
  tab.click("Start this stone over")
  tab.click("Start over")
  expect tab.texts(css("#cost")) == ["0 questions"]
  tab.click("The Doorstep")
  expect tab.texts(css("#cost")) == ["3 questions"]
}

test "going back while it asks about starting over wipes no other stone" {
  tab = open_tab("/?stone=1")
  tab.click("Dig for a shard")
  tab.click("The Well")
  tab.click("Start this stone over")
  tab.back()
  if tab.count(css("dialog.confirm")) > 0 { tab.click("Start over") }
  expect tab.texts(css("#cost")) == ["3 questions"]
}

test "a tab that slept through the reading of a stone can't add to its count" {
  (awake, asleep) = (open_tab("/"), open_tab("/", browser: "asleep"))
  solve_doorstep(awake)
  plant_text(asleep, saved_text(awake), is_heard: false)
  ask(asleep, 0, 1)
  expect asleep.texts(css(".result")) == ["Read in 0 questions."]
}

// Every way to change a stone's notes.
table PageMove | steps: List<Step> {
  ask          | [:keys("shift+right a")]
  splice       | [:keys("space s right space a")]
  write        | [:keys("shift+right w")]
  mark         | [:keys("p space")]
  erase        | [:click("Erase tor")]
  dig          | [:click("Dig for a shard")]
  show         | [:click("Show him your reading")]
  start_over   | [:click("Start this stone over"), :click("Start over")]
}

test "no move changes the notes of a stone that's been read, whatever its tab had drawn" {
  move = each(PageMove.all.filter(move => move != :start_over))

  // The second word is laid in place of two real ones, so this list is a wrong reading.
  notes = listing(["tor", "selamikun", "selami", "kun", "ami"])
  won = Notebook { ..notes, readings_shown: [relic_at(1).words()] }
  tab = open_doorstep_with(notes)
  plant_notes(tab, 1, won, is_heard: false)
  follow(tab, move.steps)
  expect tab.texts(css(".result")) == ["Read in 0 questions."]
  expect saved_text(tab)?.contains(json.encode(won)) == true
}

test "a question stays with its stone while others are played" {
  tab = open_tab("/")
  for number in [1, 8, 9] {
    tab.visit("/?stone={number}")
    ask(tab, 0, 2)
  }

  for (number, answer) in [(1, "tor yes"), (8, "umu no"), (9, "ozo yes")] {
    tab.visit("/?stone={number}")
    expect tab.texts(css("#cost")) == ["1 question"] and tab.texts(css(".answer")) == [answer]
  }
}

// There's a note of every kind, and every move can be made.
fn full_notebook(relic: Relic) -> Notebook {
  var notes = Notebook { questions: [about(4, 8)], readings_shown: [[relic.stone.letters]] }
  _ = notes.dig(relic.stone)
  for word in relic.words() { notes.pencil.write(word) }
  notes.pencil.write("tor")
  notes.pencil.toggle_mark(relic.words()[0].size)
  notes
}

fn PageMove.make_on(self, edit notes: Notebook, stone: Stone) {
  match self {
    :ask => _ = notes.ask(stone, about(0, 1))
    :splice => _ = notes.ask(stone, spliced(about(0, 0), about(1, 1)))
    :write => notes.pencil.write(stone.letters[..2])
    :mark => notes.pencil.toggle_mark(1)
    :erase => notes.pencil.erase("tor")
    :dig => _ = notes.dig(stone)
    :show => _ = notes.show_reading(stone)
    :start_over => notes = Notebook {}
  }
}

test "a move or a fresh start changes just what it should, of all that's saved for every stone" {
  set_time_limit(120s)
  var notebooks =
    Map.of([1, 2, 8, 9].map(relic_at), relic => (relic.stone.letters, full_notebook(relic)))
  save = Save { notebooks, last_quarried: each(none, some(8), some(9)) }
  number = each(1, 9)
  stone = relic_at(number).stone
  tab = open_tab("/?stone={number}")
  plant(tab, save)
  move = each(PageMove.all)
  follow(tab, move.steps)
  move.make_on(edit notebooks.get_or_insert(stone.letters, Notebook {}), stone)
  expect json.decode<Save>(saved_text(tab) else "").notebooks == notebooks
}

test "each kind of move, and a fresh start, brings the notice back while storage is full" {
  tab = open_doorstep_listing(["tor", "selami", "kun", "ami", "elam"])
  tab.set_storage_full(true)
  tab.click("Erase elam")
  tab.click("Dismiss")
  follow(tab, each(PageMove.all).steps)
  expect is_warned(tab)
}

test "a damaged save leaves the page playable" {
  tab = open_tab("/")
  plant_text(
    tab,
    each(
      `{"notebooks": 7`,
      `{"notebooks": {"torselamikunselamikunamiamitor": {"pencil": {"marks": [0, 99], "entries": [{"word": "", "pigment": 50}]}, "questions": [{"first": {"from": 5, "to": 99}}]}}}`,
    ),
  )
  tab.reload()
  expect ask(tab, 0, 2) == "Yes." and tab.texts(css("#cost")) == ["1 question"]
}
