import test_tabs { css, open_tab }
import ../drawing/pigments { pigment_color }
import ../fixtures { listing, relic_at }
import ../planting { plant_notes }
import ../playing { ask, position, select, solve_doorstep, spacing }

with test_tabs

test "a stone that's been read regroups into verses, with each meaning under its word" {
  tab = open_tab("/")
  expect not tab.screen().contains("stranger")
  solve_doorstep(tab)
  expect spacing(tab) == "tor selami/kun selami/kun ami/ami tor"
  expect tab.texts(css(".meaning")).join(" ") == "come stranger eat stranger eat friend friend come"
  first_x = tab.attribute(css(".meaning:first-of-type"), "x")?.to_float() else panic("no x")
  expect (first_x - position(tab, 1).0).abs() < 0.01
  expect tab.texts(css("blockquote p")) == [
    "Come in, stranger.",
    "Eat with us, stranger.",
    "Eat some more, friend.",
    "Friend, come again.",
  ]
  expect tab.texts(css(".hiding")) == ["ami “friend” hides in selami “stranger”"]
  select(tab, 0, 2)
  expect tab.count(css(".selected")) == 0
}

test "no stone gives up its poem before it's been read, even with every word listed" {
  set_time_limit(120s)
  number = each(1..=9)
  relic = relic_at(number)
  tab = open_tab("/?stone={number}")
  for _ in 0..relic.stone.vocabulary_size() { tab.click("Dig for a shard") }
  expect relic.verses.all(verse => not tab.screen().contains(verse.english))
  expect tab.count(css(".meaning, .hiding, .solved, .read")) == 0
  tab.click("Show him your reading")
  expect relic.verses.all(verse => tab.screen().contains(verse.english))
  expect tab.texts(css(".meaning")) == relic.glosses().map(gloss => gloss.meaning)
}

test "starting over asks first, and then wipes the notebook" {
  tab = open_tab("/")
  ask(tab, 0, 2)
  solve_doorstep(tab)
  tab.click("Start this stone over")
  tab.click("Keep my notes")
  expect tab.is_visible("Come in, stranger.")
  tab.click("Start this stone over")
  tab.click("Start over")
  expect spacing(tab) == "torselamik/unselamiku/namiamitor"
  expect tab.texts(css("#cost")) == ["0 questions"]
}

// Such notes were saved while marks only drew, and a read stone's marks can't be rubbed out.
test "a stone that was read in spite of a wrong mark keeps every word's paint" {
  tab = open_tab("/")
  var won = listing(["tor", "selami", "kun", "ami"])
  _ = won.show_reading(relic_at(1).stone)
  won.pencil.toggle_mark(6)

  // With SEL on the list the mark holds, and without it the mark is set aside.
  if each(true, false) { won.pencil.write("sel") }
  plant_notes(tab, 1, won)
  expect tab.texts(css(".result")) == ["Read in 0 questions."]
  expect spacing(tab) == "tor selami/kun selami/kun ami/ami tor"
  painted =
    [0, 1, 2, 3].map(pigment => tab.count(css(".letter[style*='{pigment_color(pigment)}']")))
  expect painted == [6, 12, 6, 6]
}
