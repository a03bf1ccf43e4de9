import test_tabs { css, open_tab }
import ../planting { open_doorstep_listing }
import ../playing { ask, bench_line, flagged, select, splice, write }

with test_tabs

test "the flags, the notes and the line follow each move on the King's Stele" {
  tab = open_tab("/?stone=7")
  ask(tab, 0, 4)
  for (first, last) in [(0, 2), (3, 4)] { write(tab, first, last) }
  expect tab.texts(css("#words em")) == ["not asked", "not asked"]
  expect flagged(tab) == ["martu no your words divide this"]

  ask(tab, 0, 2)
  expect tab.texts(css("#words em")) == ["he said yes", "ruled out by martu"]
  select(tab, 3, 4)
  expect bench_line(tab) == "Must be no: he refused martu."
  select(tab, 3, 7)
  expect bench_line(tab) == ""

  tab.click("Erase tu")
  expect flagged(tab) == []
  tab.click("Erase mar")
  expect flagged(tab) == ["mar yes not in your words yet"]
}

test "flagged answers keep their order and select their letters, and only a yes is quiet" {
  tab = open_doorstep_listing(["tor", "sel"])
  for (first, last) in [(9, 11), (0, 2), (0, 1)] { ask(tab, first, last) }
  splice(tab, (3, 5), (0, 2))
  tab.click("Ask him")
  expect tab.texts(css(".answer")) == ["sel+tor no", "to no", "tor yes", "kun yes"]
  expect flagged(tab) == ["sel+tor no your words divide this", "kun yes not in your words yet"]
  expect tab.texts(css(".flag.is-quiet")) == ["not in your words yet"]
  tab.click(css(".answer", text: "kun yes"))
  expect tab.texts(css(".rubbing")) == ["kun"]
}
