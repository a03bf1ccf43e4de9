import test_tabs { css, open_tab, wait }
import ../planting { open_doorstep_listing }
import ../playing { ask, select, spacing, splice, write }

with test_tabs

test "spaces open around a written word, and close when it's erased" {
  tab = open_tab("/")
  expect spacing(tab) == "torselamik/unselamiku/namiamitor"
  write(tab, 6, 8)
  expect spacing(tab) == "torsel ami k/unsel ami ku/n ami ami tor"
  wait(2s)
  letters = tab.bounding_boxes(css(".letter"))
  wedges = tab.bounding_boxes(css(".wedge"))
  expect wedges.size == 7
  for index, next in [6, 9, 15, 18, 21, 24, 27] {
    expect letters[next - 1].x < wedges[index].x < letters[next].x
  }

  write(tab, 3, 8)
  expect spacing(tab) == "tor selami k/un selami ku/n ami ami tor"
  expect tab.texts(css("#word-count")) == ["2 listed · he knows 4"]
  tab.click("Erase ami")
  expect spacing(tab) == "tor selami k/un selami ku/namiamitor"
  expect tab.count(css(".letter[style*='#1d56b0']")) == 12
}

test "each word shows how often it's used, and what's known for or against it" {
  tab = open_tab("/")
  ask(tab, 0, 2)
  ask(tab, 3, 5)
  for (first, last) in [(0, 2), (3, 5), (6, 8), (3, 8), (2, 3), (18, 23)] {
    write(tab, first, last)
  }

  expect tab.texts(css("#words li")) == [
    "tor ×2 he said yes",
    "sel ×0 he said no",
    "ami ×1 real words appear twice",
    "selami ×2 made of your other words",
    "rs ×0 crowded out by other words",
    "kunami ×1 real words appear twice",
  ]
}

test "a word is ruled out by the earliest no that can, until he refuses the word itself" {
  tab = open_doorstep_listing(["sel"])
  for (first, last) in [(9, 14), (0, 5), (0, 2)] { ask(tab, first, last) }
  expect tab.texts(css("#words .against")) == ["ruled out by torsel"]
  ask(tab, 9, 11)
  expect tab.texts(css("#words .against")) == ["ruled out by kunsel"]
  tab.reload()
  expect tab.texts(css("#words .against")) == ["ruled out by kunsel"]
  ask(tab, 3, 5)
  expect tab.texts(css("#words .against")) == ["he said no"]
}

test "a word of sure parts is more than one word, though he said yes, or its parts are listed" {
  tab = open_tab("/")
  for (first, last) in [(9, 11), (21, 23), (18, 23)] { ask(tab, first, last) }
  tab.click("Write it down")
  expect tab.texts(css("#words .against")) == ["more than one word"]
  for (first, last) in [(9, 11), (21, 23)] { write(tab, first, last) }
  expect tab.texts(css("#words li"))[0] == "kunami ×1 more than one word"
}

test "a word that's ruled out by a long splice doesn't burst the notebook" {
  tab = open_doorstep_listing(["torselamikunselamikunamiamito"])
  tab.resize(each(360, 1280), 800)
  splice(tab, (0, 28), (0, 28))
  tab.click("Ask him")
  expect tab.has_text(css("#words .against"), "ruled out by torselamikun")
  expect not tab.overflows_horizontally(css(".notebook"))
  expect not tab.overflows_horizontally(css("html"))
}

test "writing a word down asks nothing, and doesn't change his answer" {
  tab = open_tab("/")
  write(tab, 3, 5)
  expect tab.texts(css("#words li")) == ["sel ×2 not asked"]
  expect tab.texts(css("#cost")) == ["0 questions"]
  expect ask(tab, 3, 5) == "No."
}

// All that the page shows once these stretches are listed, with a blank in place of each one's row.
fn screen_after_listing(stretches: [(Int, Int)], browser: Str) -> Text {
  tab = open_tab("/", browser: browser)
  for (first, last) in stretches { write(tab, first, last) }
  var screen = tab.screen()
  for word in tab.texts(css("#words .word")) {
    screen = screen.replace("[Select {word}]", "_").replace("[Erase {word}]", "_")
  }

  screen
}

test "the real words look no different from others that cover the stone as well" {
  set_time_limit(120s)
  real = screen_after_listing([(0, 2), (3, 8), (9, 11), (21, 23)], "real")
  expect real == screen_after_listing([(0, 2), (3, 5), (6, 11), (21, 23)], "mistaken")
  expect real.contains("_ ×2 not asked _") and real.contains("[Show him your reading]")
}

test "a word can't be written twice, and nor can a splice" {
  tab = open_tab("/")
  write(tab, 0, 2)
  select(tab, 27, 29)
  expect tab.is_disabled("Write it down")
  tab.click("Splice")
  select(tab, 3, 5)
  expect tab.is_disabled("Write it down")
}

test "choosing a listed word selects it, ready to ask about" {
  tab = open_tab("/")
  write(tab, 18, 20)
  tab.click("Select kun")
  tab.click("Ask him")
  expect tab.texts(css("#words li")) == ["kun ×2 he said yes"]
}

test "the whole inscription is a yes, but it's no reading, and it doesn't burst the notebook" {
  tab = open_tab("/")
  expect ask(tab, 0, 29) == "Yes."
  tab.click("Write it down")
  tab.click("Show him your reading")
  expect tab.texts(css(".remark strong")) == ["No."]
  expect not tab.overflows_horizontally(css(".notebook"))
}
