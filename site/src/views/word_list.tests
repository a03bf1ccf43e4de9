import test_tabs { css, open_tab }
import ../playing { ask, select, spacing, write }

with test_tabs

test "spaces open around a written word, and close when it's erased" {
  tab = open_tab("/")
  expect spacing(tab) == "torselamik/unselamiku/namiamitor"
  write(tab, 6, 8)
  expect spacing(tab) == "torsel ami k/unsel ami ku/n ami ami tor"
  expect tab.count(css(".wedge")) == 7
  write(tab, 3, 8)
  expect spacing(tab) == "tor selami k/un selami ku/n ami ami tor"
  expect tab.texts(css("#word-count")) == ["2 listed · he knows 4"]
  tab.click("Erase ami")
  expect spacing(tab) == "tor selami k/un selami ku/namiamitor"
  expect tab.count(css(".letter[style*='#1d56b0']")) == 12
}

test "each word shows how often it's used, and what's known for or against it" {
  tab = open_tab("/")
  ask(tab, 0, 2)
  ask(tab, 3, 5)
  for (first, last) in [(0, 2), (3, 5), (6, 8), (3, 8), (2, 3), (18, 23)] {
    write(tab, first, last)
  }

  expect tab.texts(css("#words li")) == [
    "tor ×2 he said yes",
    "sel ×0 he said no",
    "ami ×1 real words appear twice",
    "selami ×2 made of your other words",
    "rs ×0 crowded out by other words",
    "kunami ×1 real words appear twice",
  ]
}

test "writing a word down asks nothing, and doesn't change his answer" {
  tab = open_tab("/")
  write(tab, 3, 5)
  expect tab.texts(css("#words li")) == ["sel ×2 not asked"]
  expect tab.texts(css("#cost")) == ["0 questions"]
  expect ask(tab, 3, 5) == "No."
}

test "a word can't be written twice, and nor can a splice" {
  tab = open_tab("/")
  write(tab, 0, 2)
  select(tab, 27, 29)
  expect tab.is_disabled("Write it down")
  tab.click("Splice")
  select(tab, 3, 5)
  expect tab.is_disabled("Write it down")
}
