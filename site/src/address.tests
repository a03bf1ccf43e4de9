import test_tabs { css, open_tab }
import ./fixtures { relic_at }
import ./planting { Save, plant, plant_notes }
import ./playing { ask, select, solve_doorstep }
import ./rules/notebook { Notebook }
import ./stones/gallery

with test_tabs

const title = "hgroup h2"

test "the quarry's numbers begin where the gallery's end" {
  expect first_quarry_number == gallery.relics().size + 1
}

test "an address that names no stone opens the doorstep" {
  tab = open_tab(
    each("/", "/?stone=0", "/?stone=-3", "/?stone=granite", "/?stone=9223372036854775807")
  )
  expect tab.texts(css(title)) == ["The Doorstep"] and tab.count(css(".letter")) == 30
  expect tab.address() == "/?stone=1"
}

// The stones' own tests pin them as native code, and this runs the page's JavaScript.
test "a link opens the stone that has its number" {
  number = each(1, 7, 8, 12, 13, 9223372036854775806)
  relic = relic_at(number)
  tab = open_tab("/?stone={number}")
  expect tab.name_of(css("#inscription")) == "The inscription: {relic.stone.letters}"
  expect tab.texts(css("#word-count")) == ["0 listed · he knows {relic.stone.vocabulary_size()}"]
}

test "a number whose stone was offensive opens its new one, and the same after a reload" {
  number = each(241, 311, 415, 561, 1485, 2494)
  carved = "The inscription: {relic_at(number).stone.letters}"
  tab = open_tab("/?stone={number}")
  expect tab.name_of(css("#inscription")) == carved
  tab.reload()
  expect tab.name_of(css("#inscription")) == carved
}

test "reading a stone marks its link, and leads on to the next" {
  tab = open_tab("/")
  solve_doorstep(tab)
  tab.click("Next stone")
  expect tab.texts(css(title)) == ["The Well"] and tab.count(css("#words li")) == 0
  tab.click("The Doorstep, 3 of 3 laurels")
  expect tab.is_visible("Come in, stranger.")
}

test "the quarry's last stone leads round to its first" {
  tab = open_tab("/?stone=9223372036854775806")
  tab.click("Try another")
  expect tab.texts(css(title)) == ["Quarry Stone 8"] and tab.address() == "/?stone=8"
}

test "every link that leads on opens the stone after this one" {
  (number, next) = each(
    (6, 7),
    (7, 8),
    (8, 9),
    (9223372036854775805, 9223372036854775806),
    (9223372036854775806, 8),
  )
  won = Notebook { readings_shown: [relic_at(number).words()] }
  tab = open_tab("/?stone={number}")
  plant_notes(tab, number, won)
  tab.click(if number < 8 { "Next stone" } else { each("Next stone", "Try another") })
  expect tab.address() == "/?stone={next}"
}

test "a selection and its answer stay behind with their stone" {
  tab = open_tab("/?stone=7")
  expect ask(tab, 0, 2) == "Yes."
  select(tab, 80, 90)
  tab.click("The Doorstep")
  expect tab.count(css(".rubbing")) == 0 and tab.count(css(".answer")) == 0
  tab.back()
  expect tab.texts(css(".answer")) == ["mar yes"]
}

test "a later visit takes up the stone that was last worked on" {
  tab = open_tab("/")
  tab.click("The Quarry")
  tab.click("Try another")
  ask(tab, 0, 2)
  tab.click("The Well")
  ask(tab, 0, 1)
  tab.visit("/")
  expect tab.texts(css(title)) == ["The Well"]
  tab.click("The Quarry")
  expect tab.texts(css(title)) == ["Quarry Stone 9"]
}

test "the plain address opens the stone that was last played, and then names it" {
  first = open_tab("/?stone=3")
  ask(first, 0, 1)
  second = open_tab("/")
  expect second.texts(css(title)) == ["The Small Grave"] and second.address() == "/?stone=3"
}

test "whatever address was opened, it's then a link to the stone, and Back takes one step" {
  last_played = each(3, 12)
  tab = open_tab("/?stone=2")
  plant(tab, Save { last_played })
  tab.visit(
    each(
      "/",
      "/?stone",
      "/?stone=0",
      "/?stone=2.5",
      "/?stone=99999999999999999999",
      "/?from=mail#top",
    )
  )
  expect tab.address() == "/?stone={last_played}"
  friend = open_tab(tab.address(), browser: "friend")
  expect friend.texts(css(title)) == tab.texts(css(title))
  tab.back()
  expect tab.address() == "/?stone=2" and tab.texts(css(title)) == ["The Well"]
}

test "play in another tab doesn't swap the stone that the plain address opened" {
  (idle, busy) = (open_tab("/"), open_tab("/?stone=3"))
  busy.click("Dig for a shard")
  expect idle.texts(css(title)) == ["The Doorstep"]
}
