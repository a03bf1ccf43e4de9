import json
import test_tabs { BrowserTab, css, open_tab, wait }
import ./fixtures { about, relic_at }
import ./planting { plant_text, saved_text }
import ./playing { ask, is_warned, press_keys, solve_doorstep, write }
import ./rules/shelf { Shelf }

with test_tabs

test "a dismissed notice comes back with the next move that isn't saved" {
  tab = open_tab("/")
  tab.set_storage_full(true)
  for (first, last) in [(0, 2), (3, 8)] {
    ask(tab, first, last)
    expect is_warned(tab)
    tab.click("Dismiss")
    expect not is_warned(tab)
  }
}

test "once there's room, a stone that's read is saved beside another tab's notes" {
  tab = open_tab("/")
  tab.set_storage_full(true)
  ask(tab, 0, 2)
  tab.click("Dismiss")
  tab.set_storage_full(false)
  second = open_tab("/?stone=2")
  write(second, 0, 1)
  second.close()
  solve_doorstep(tab)
  expect not is_warned(tab)
  tab.reload()
  expect tab.texts(css(".remark strong")) == ["Well read."]
  tab.click("The Well")
  expect tab.texts(css("#words .word")) == ["lu"]
}

test "moves that weren't saved stay in play, and are saved with the next once there's room" {
  tab = open_tab("/")
  tab.set_storage_full(true)
  for _ in 0..2 { tab.click("Dig for a shard") }
  wait(1m)
  expect tab.count(css(".toast")) == 1 and is_warned(tab)
  tab.set_storage_full(false)
  tab.click("Dig for a shard")
  expect not is_warned(tab)
  tab.reload()
  expect tab.texts(css("#words .word")) == ["tor", "selami", "kun"]
}

test "moves that weren't saved go as soon as another tab saves, and their notice stays" {
  (tab, second) = (open_tab("/"), open_tab("/"))
  tab.set_storage_full(true)
  for _ in 0..2 { tab.click("Dig for a shard") }
  tab.set_storage_full(false)
  second.click("Dig for a shard")
  expect tab.texts(css("#words .word")) == ["tor"] and is_warned(tab)
}

test "a save that's damaged or wiped while storage is full doesn't stop the saving for good" {
  tab = open_tab("/")
  tab.click("Dig for a shard")
  tab.set_storage_full(true)
  tab.click("Dig for a shard")
  damage = each(none, some(`{"notebooks": 7`))
  plant_text(tab, damage, is_heard: each(true, false))
  tab.click("Dig for a shard")
  tab.set_storage_full(false)
  tab.click("Dig for a shard")
  expect not is_warned(tab) and tab.stored(:local, "shelf.unread") == damage
  tab.reload()
  expect tab.texts(css("#words .word")) == ["tor", "selami"]
}

type Side = left | right

// An `unheard` move is made in a third tab, while the other two are frozen.
type Event = move(Side) | dismiss(Side) | fill | make_room | unheard
type Events = List<Event> where it.size <= 12

fn saved_shelf(tab: BrowserTab) -> Shelf { json.decode<Shelf>(saved_text(tab) else "\{\}") }

test "whatever two tabs do as storage fills and empties, a move is saved for good or they're told" (
  events: Events,
  is_same_stone: Bool,
) {
  set_time_limit(120s)
  numbers = [1, if is_same_stone { 1 } else { 2 }]
  tabs = numbers.map(number => open_tab("/?stone={number}"))
  press_keys(tabs[1], "down")
  var is_full = false, promised = List<(Int, Text)>()

  // It ends with room, and a move in each tab.
  for index, event in events + [Event.make_room, Event.move(:left), Event.move(:right)] {
    match event {
      :move(side) => {
        // Each question is a letter longer than that tab's last, so it's always a new one.
        tab = tabs[Int(side)]
        press_keys(tab, "shift+right a")
        expect is_warned(tab) == is_full
        if not is_full {
          promised.push((numbers[Int(side)], tab.texts(css(".rubbing"))[0]))
        }
      }
      :dismiss(side) => if is_warned(tabs[Int(side)]) { tabs[Int(side)].click("Dismiss") }
      :fill | :make_room => {
        is_full = event == :fill
        for tab in tabs { tab.set_storage_full(is_full) }
      }
      :unheard => {
        stone = relic_at(3).stone
        var shelf = saved_shelf(tabs[0])
        shelf.play(stone, :ask(about(0, index)))
        plant_text(tabs[0], json.encode(shelf), is_heard: false)
        promised.push((3, stone.letters[..index + 1]))
      }
    }

    shelf = saved_shelf(tabs[0])
    for (number, letters) in promised {
      stone = relic_at(number).stone
      expect shelf.notebook_for(stone).recall(stone, letters) is not none
    }
  }
}
