// Opening saved notes, what each move saves, and what happens while storage is full.
import json
import test_tabs { BrowserTab, css, open_tab, wait }
import ./fixtures { about, listing, relic_at, spliced }
import ./planting {
  Save, open_doorstep_listing, open_doorstep_with, plant, plant_notes, plant_text, saved_text,
}
import ./playing {
  Step, ask, follow, is_warned, mark_after, press_keys, select, solve_doorstep, write,
}
import ./rules/notebook { Notebook }
import ./rules/shelf { Shelf }
import ./rules/stone { Stone }
import ./stones/relic { Relic }

with test_tabs

const first_release_shelf: Str = embed "samples/first_shelf.json"
const unscreened_shelf: Str = embed "samples/unscreened_shelf.json"

test "notes that the first release saved still open beside their stones" {
  tab = open_tab("/")
  plant_text(tab, first_release_shelf)
  tab.visit("/")
  expect tab.texts(css("hgroup h2")) == ["Quarry Stone 9"]
  expect tab.texts(css(".result")) == ["Read in 18 questions."]
  tab.click("The Well")
  expect tab.texts(css("#words li")) == ["lu ×6 found on a shard"]
  expect tab.texts(css(".answer")) == ["lu+ir no", "lu yes"]
  expect tab.texts(css("#cost")) == ["5 questions"] and tab.count(css(".mark")) == 1
}

// It was saved with a question on 561, which was offensive then, and one on 562.
test "a stone that was replaced has an empty notebook, and its neighbor keeps its own" {
  tab = open_tab("/?stone=561")
  plant_text(tab, unscreened_shelf)
  tab.reload()
  expect tab.texts(css("#cost")) == ["0 questions"] and tab.count(css(".answer")) == 0
  tab.click("Try another")
  expect tab.texts(css("#cost")) == ["1 question"] and tab.texts(css(".answer")) == ["seso yes"]
}

test "a question stays with its stone while others are played" {
  tab = open_tab("/")
  for number in [1, 8, 9] {
    tab.visit("/?stone={number}")
    ask(tab, 0, 2)
  }

  for (number, answer) in [(1, "tor yes"), (8, "umu no"), (9, "ozo yes")] {
    tab.visit("/?stone={number}")
    expect tab.texts(css("#cost")) == ["1 question"] and tab.texts(css(".answer")) == [answer]
  }
}

test "a damaged save leaves the page playable" {
  tab = open_tab("/")
  plant_text(
    tab,
    each(
      `{"notebooks": 7`,
      `{"notebooks": {"torselamikunselamikunamiamitor": {"pencil": {"marks": [0, 99], "entries": [{"word": "", "pigment": 50}]}, "questions": [{"first": {"from": 5, "to": 99}}]}}}`,
    ),
  )
  tab.reload()
  expect ask(tab, 0, 2) == "Yes." and tab.texts(css("#cost")) == ["1 question"]
}

test "starting over wipes only the stone in play" {
  tab = open_tab("/?stone=1")
  tab.click("Dig for a shard")
  tab.click("The Well")
  tab.click("Dig for a shard")
  tab.click("Start this stone over")
  tab.click("Start over")
  expect tab.texts(css("#cost")) == ["0 questions"]
  tab.click("The Doorstep")
  expect tab.texts(css("#cost")) == ["3 questions"]
}

test "going back while it asks about starting over wipes no other stone" {
  tab = open_tab("/?stone=1")
  tab.click("Dig for a shard")
  tab.click("The Well")
  tab.click("Start this stone over")
  tab.back()
  if tab.count(css("dialog.confirm")) > 0 { tab.click("Start over") }
  expect tab.texts(css("#cost")) == ["3 questions"]
}

test "two tabs write in the same notebook" {
  (one, other) = (open_tab("/"), open_tab("/"))
  select(one, 0, 2)
  ask(other, 3, 5)
  one.click("Ask him")
  expect other.texts(css(".answer")) == ["tor yes", "sel no"]
}

test "a tab that slept through the reading of a stone can't add to its count" {
  (awake, asleep) = (open_tab("/"), open_tab("/", browser: "asleep"))
  solve_doorstep(awake)
  plant_text(asleep, saved_text(awake), is_heard: false)
  ask(asleep, 0, 1)
  expect asleep.texts(css(".result")) == ["Read in 0 questions."]
}

// Every way to change a stone's notes.
table PageMove | steps: List<Step> {
  ask          | [:keys("shift+right a")]
  splice       | [:keys("space s right space a")]
  write        | [:keys("shift+right w")]
  mark         | [:keys("p space")]
  erase        | [:click("Erase tor")]
  dig          | [:click("Dig for a shard")]
  show         | [:click("Show him your reading")]
  start_over   | [:click("Start this stone over"), :click("Start over")]
}

test "no move changes the notes of a stone that's been read, whatever its tab had drawn" {
  move = each(PageMove.all.filter(move => move != :start_over))

  // The second word is laid in place of two real ones, so this list is a wrong reading.
  notes = listing(["tor", "selamikun", "selami", "kun", "ami"])
  won = Notebook { ..notes, readings_shown: [relic_at(1).words()] }
  tab = open_doorstep_with(notes)
  plant_notes(tab, 1, won, is_heard: false)
  follow(tab, move.steps)
  expect tab.texts(css(".result")) == ["Read in 0 questions."]
  expect saved_text(tab)?.contains(json.encode(won)) == true
}

// There's a note of every kind, and every move can be made.
fn full_notebook(relic: Relic) -> Notebook {
  var notes = Notebook { questions: [about(4, 8)], readings_shown: [[relic.stone.letters]] }
  _ = notes.dig(relic.stone)
  for word in relic.words() { notes.pencil.write(word) }
  notes.pencil.write("tor")
  notes.pencil.toggle_mark(relic.words()[0].size)
  notes
}

fn PageMove.make_on(self, edit notes: Notebook, stone: Stone) {
  match self {
    :ask => _ = notes.ask(stone, about(0, 1))
    :splice => _ = notes.ask(stone, spliced(about(0, 0), about(1, 1)))
    :write => notes.pencil.write(stone.letters[..2])
    :mark => notes.pencil.toggle_mark(1)
    :erase => notes.pencil.erase("tor")
    :dig => _ = notes.dig(stone)
    :show => _ = notes.show_reading(stone)
    :start_over => notes = Notebook {}
  }
}

test "a move or a fresh start changes just what it should, of all that's saved for every stone" {
  set_time_limit(120s)
  var notebooks =
    Map.of([1, 2, 8, 9].map(relic_at), relic => (relic.stone.letters, full_notebook(relic)))
  save = Save { notebooks, last_quarried: each(none, some(8), some(9)) }
  number = each(1, 9)
  stone = relic_at(number).stone
  tab = open_tab("/?stone={number}")
  plant(tab, save)
  move = each(PageMove.all)
  follow(tab, move.steps)
  move.make_on(edit notebooks.get_or_insert(stone.letters, Notebook {}), stone)
  expect json.decode<Save>(saved_text(tab) else "").notebooks == notebooks
}

test "each kind of move, and a fresh start, brings the notice back while storage is full" {
  tab = open_doorstep_listing(["tor", "selami", "kun", "ami", "elam"])
  tab.set_storage_full(true)
  tab.click("Erase elam")
  tab.click("Dismiss")
  follow(tab, each(PageMove.all).steps)
  expect is_warned(tab)
}

test "a dismissed notice comes back with the next move that isn't saved" {
  tab = open_tab("/")
  tab.set_storage_full(true)
  for (first, last) in [(0, 2), (3, 8)] {
    ask(tab, first, last)
    expect is_warned(tab)
    tab.click("Dismiss")
    expect not is_warned(tab)
  }
}

test "once there's room, a stone that's read is saved beside another tab's notes" {
  tab = open_tab("/")
  tab.set_storage_full(true)
  ask(tab, 0, 2)
  tab.click("Dismiss")
  tab.set_storage_full(false)
  second = open_tab("/?stone=2")
  write(second, 0, 1)
  second.close()
  solve_doorstep(tab)
  expect not is_warned(tab)
  tab.reload()
  expect tab.texts(css(".remark strong")) == ["Well read."]
  tab.click("The Well")
  expect tab.texts(css("#words .word")) == ["lu"]
}

test "moves that weren't saved stay in play, and are saved with the next once there's room" {
  tab = open_tab("/")
  tab.set_storage_full(true)
  for _ in 0..2 { tab.click("Dig for a shard") }
  wait(1m)
  expect tab.count(css(".toast")) == 1 and is_warned(tab)
  tab.set_storage_full(false)
  tab.click("Dig for a shard")
  expect not is_warned(tab)
  tab.reload()
  expect tab.texts(css("#words .word")) == ["tor", "selami", "kun"]
}

test "unsaved moves and their notice outlast a visit to another stone, and a mark saves them" {
  tab = open_tab("/")
  tab.set_storage_full(true)
  ask(tab, 0, 2)
  tab.click("OK")
  select(tab, 3, 8)
  expect not is_warned(tab)
  tab.click("Write it down")
  expect is_warned(tab)
  tab.click("The Well")
  expect is_warned(tab)
  tab.click("The Doorstep")
  expect tab.texts(css("#words .word, .answer")) == ["selami", "tor yes"]
  tab.set_storage_full(false)
  mark_after(tab, [2])
  expect not is_warned(tab)
  tab.reload()
  expect tab.texts(css("#words .word, .answer")) == ["selami", "tor yes"]
  expect tab.count(css(".mark")) == 1
}

test "moves that weren't saved go as soon as another tab saves, and their notice stays" {
  (tab, second) = (open_tab("/"), open_tab("/"))
  tab.set_storage_full(true)
  for _ in 0..2 { tab.click("Dig for a shard") }
  tab.set_storage_full(false)
  second.click("Dig for a shard")
  expect tab.texts(css("#words .word")) == ["tor"] and is_warned(tab)
}

test "a save that's damaged or wiped while storage is full doesn't stop the saving for good" {
  tab = open_tab("/")
  tab.click("Dig for a shard")
  tab.set_storage_full(true)
  tab.click("Dig for a shard")
  damage = each(none, some(`{"notebooks": 7`))
  plant_text(tab, damage, is_heard: each(true, false))
  tab.click("Dig for a shard")
  tab.set_storage_full(false)
  tab.click("Dig for a shard")
  expect not is_warned(tab) and tab.stored(:local, "shelf.unread") == damage
  tab.reload()
  expect tab.texts(css("#words .word")) == ["tor", "selami"]
}

type Side = left | right

// An `unheard` move is made in a third tab, while the other two are frozen.
type Event = move(Side) | dismiss(Side) | fill | make_room | unheard
type Events = List<Event> where it.size <= 12

fn saved_shelf(tab: BrowserTab) -> Shelf { json.decode<Shelf>(saved_text(tab) else "\{\}") }

test "whatever two tabs do as storage fills and empties, a move is saved for good or they're told" (
  events: Events,
  is_same_stone: Bool,
) {
  set_time_limit(120s)
  numbers = [1, if is_same_stone { 1 } else { 2 }]
  tabs = numbers.map(number => open_tab("/?stone={number}"))
  press_keys(tabs[1], "down")
  var is_full = false, promised = List<(Int, Text)>()

  // It ends with room, and a move in each tab.
  for index, event in events + [Event.make_room, Event.move(:left), Event.move(:right)] {
    match event {
      :move(side) => {
        // Each question is a letter longer than that tab's last, so it's always a new one.
        tab = tabs[Int(side)]
        press_keys(tab, "shift+right a")
        expect is_warned(tab) == is_full
        if not is_full {
          promised.push((numbers[Int(side)], tab.texts(css(".rubbing"))[0]))
        }
      }
      :dismiss(side) => if is_warned(tabs[Int(side)]) { tabs[Int(side)].click("Dismiss") }
      :fill | :make_room => {
        is_full = event == :fill
        for tab in tabs { tab.set_storage_full(is_full) }
      }
      :unheard => {
        stone = relic_at(3).stone
        var saved = saved_shelf(tabs[0])
        saved.play(stone, :ask(about(0, index)))
        plant_text(tabs[0], json.encode(saved), is_heard: false)
        promised.push((3, stone.letters[..index + 1]))
      }
    }

    saved = saved_shelf(tabs[0])
    for (number, letters) in promised {
      stone = relic_at(number).stone
      expect saved.notebook_for(stone).recall(stone, letters) is not none
    }
  }
}
