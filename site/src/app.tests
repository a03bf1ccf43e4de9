import test_tabs { css, open_tab }
import ./playing { ask, covered, select, spacing, write }

with test_tabs

test "the short game in README.md plays as it's shown there" {
  tab = open_tab("/")
  expect spacing(tab) == "torselamik/unselamiku/namiamitor"
  expect tab.texts(css("#word-count")) == ["0 listed · he knows 4"]
  select(tab, 0, 2)
  expect covered(tab, "echo") == ["27-29"]
  tab.click("Ask him")
  expect tab.texts(css(".remark strong")) == ["Yes."]
  tab.click("Write it down")
  expect ask(tab, 3, 5) == "No."
  for (first, last) in [(3, 8), (9, 11)] {
    expect ask(tab, first, last) == "Yes."
    tab.click("Write it down")
  }

  expect tab.texts(css("#loose")) == ["6 letters are not yet in a word."]
  expect spacing(tab) == "tor selami k/un selami ku/n amiami tor"
  write(tab, 21, 23)
  expect tab.texts(css(".remark")) == ["No letters left over? Then show me how you read it."]
  tab.click("Show him your reading")
  expect tab.texts(css(".remark strong")) == ["Well read."]
  expect tab.texts(css(".result")) == ["Read in 4 questions."]
  expect tab.name_of(css(".result .laurels")) == "3 of 3 laurels"
  expect tab.texts(css("blockquote p"))[0] == "Come in, stranger."
}

test "nothing that's done at random breaks the page" {
  set_time_limit(180s)
  open_tab("/?stone=3").run_random_steps(60)
}
