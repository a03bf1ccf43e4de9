import test_tabs { css, open_tab }
import ../playing { ask, covered, select, solve_doorstep, write }

with test_tabs

test "he says yes to one word or several, and no to part of one" {
  tab = open_tab("/")
  expect tab.is_disabled("Ask him") and tab.is_disabled("Splice")
  expect [ask(tab, 0, 2), ask(tab, 3, 11), ask(tab, 3, 5)] == ["Yes.", "Yes.", "No."]
  tab.reload()
  expect tab.texts(css(".answer")) == ["sel no", "selamikun yes", "tor yes"]
  expect tab.texts(css("#cost")) == ["3 questions"]
}

test "his answer shows only beside the letters that it was about, and asking again is free" {
  tab = open_tab("/")
  expect ask(tab, 0, 2) == "Yes."
  select(tab, 6, 8)
  expect tab.count(css(".remark strong")) == 0
  expect tab.texts(css(".tray > *")) == ["ami", "Appears 4 times."]
  expect ask(tab, 27, 29) == "Yes."
  expect tab.texts(css("#cost")) == ["1 question"]
}

test "a splice is read as one run, and can be brought back from the notebook" {
  tab = open_tab("/")
  select(tab, 3, 5)
  tab.click("Splice")
  expect tab.is_disabled("Ask him")
  expect ask(tab, 24, 26) == "Yes."
  expect ask(tab, 0, 1) == "No."
  expect tab.texts(css(".answer")) == ["to no", "sel+ami yes"]
  tab.click(css(".answer.is-yes"))
  expect covered(tab, "held") == ["3-5"] and covered(tab, "selected") == ["24-26"]
  expect tab.texts(css(".rubbing")) == ["sel", "ami"]
  tab.click("Clear")
  expect tab.count(css(".rubbing")) == 0
}

test "two tabs write in the same notebook" {
  (one, other) = (open_tab("/"), open_tab("/"))
  select(one, 0, 2)
  ask(other, 3, 5)
  one.click("Ask him")
  expect other.texts(css(".answer")) == ["tor yes", "sel no"]
}

test "a reading can be shown once no letter is loose, and a wrong one costs a question" {
  set_time_limit(120s)
  tab = open_tab("/")
  write(tab, 0, 2)
  write(tab, 3, 11)
  expect tab.texts(css("#loose")) == ["6 letters are not yet in a word."]
  expect not tab.is_visible("Show him your reading")
  write(tab, 21, 23)
  tab.click("Show him your reading")
  expect tab.texts(css(".spent")) == ["1 went on a wrong reading."]
  expect tab.has_text(css(".remark"), "No. That isn't where the spaces go.")
  expect tab.texts(css("#cost")) == ["1 question"]
  expect not tab.is_visible("Show him your reading")

  tab.click("Erase selamikun")
  write(tab, 3, 8)
  write(tab, 9, 11)
  tab.click("Show him your reading")
  expect tab.texts(css(".result")) == ["Read in 1 question."]
  expect tab.name_of(css(".result .laurels")) == "3 of 3 laurels"
}

test "one question over the allowance loses a laurel" {
  set_time_limit(120s)
  tab = open_tab("/")
  expect tab.texts(css("#allowance"))
    == ["Three laurels for up to 5 questions, and two for up to 10."]
  for last in 1..=6 { ask(tab, 0, last) }
  solve_doorstep(tab)
  tab.reload()
  expect tab.texts(css(".remark strong")) == ["Well read."]
  expect tab.name_of(css(".result .laurels")) == "2 of 3 laurels"
  expect tab.count(css(".result .earned")) == 2 and tab.texts(css("nav .read")) == ["••"]
}
