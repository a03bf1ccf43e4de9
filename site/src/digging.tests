import test_tabs { BrowserTab, css, open_tab, wait }
import ./fixtures { listing }
import ./planting { open_doorstep_listing, plant, save_of }
import ./playing { Step, follow, write }

with test_tabs

test "a shard gives a real word that isn't listed, and is paid for once" {
  tab = open_tab("/")
  write(tab, 0, 2)
  tab.double_click("Dig for a shard")
  expect tab.texts(css("#words li")) == ["tor ×2 not asked", "selami ×2 found on a shard"]
  tab.click("Erase selami")
  tab.click("Dig for a shard")
  expect tab.texts(css("#cost")) == ["3 questions"]
  expect tab.texts(css(".spent")) == ["3 went on 1 shard."] and tab.count(css(".toast")) == 0
}

test "when no word is missing, a shard bears out a listed one at the usual price" {
  tab = open_doorstep_listing(["sel", "ami", "kun", "selami", "tor"])
  tab.click("Dig for a shard")
  expect tab.has_text(css(".toast"), "You have every real word already.")
  expect tab.texts(css("#words li", showing: "shard")) == ["tor ×2 found on a shard"]
  expect tab.count(css("#words li")) == 5 and tab.texts(css("#cost")) == ["3 questions"]
}

fn says_none_is_missing(tab: BrowserTab) -> Bool {
  tab.is_visible("You have every real word already. Erase any that don't belong.")
}

test "a dig's message goes at OK, and comes back with the next dig" {
  tab = open_tab("/")
  for (first, last) in [(0, 2), (3, 8), (9, 11), (21, 23)] { write(tab, first, last) }
  tab.click("Dig for a shard")
  tab.click("OK")
  expect not says_none_is_missing(tab)
  tab.click("Dig for a shard")
  expect says_none_is_missing(tab)
  expect tab.texts(css("#words li", showing: "shard"))
    == ["tor ×2 found on a shard", "selami ×2 found on a shard"]
  expect tab.texts(css("#cost")) == ["6 questions"]
  expect tab.texts(css(".spent")) == ["6 went on 2 shards."]
}

test "a dig's message goes at once when a word is erased, or another stone is chosen" {
  tab = open_doorstep_listing(["tor", "selami", "kun", "ami", "sel"])
  for button in ["Erase sel", "Erase kun", "The Well"] {
    if button == "The Well" { write(tab, 9, 11) }
    tab.click("Dig for a shard")
    expect says_none_is_missing(tab)
    tab.click(button)
    expect not says_none_is_missing(tab)
  }
}

// What can follow a dig.
table Sequel     | ends_message: Bool | steps: List<Step> {
  ask            | false              | [:keys("shift+right a")]
  write          | false              | [:keys("shift+right w")]
  mark           | false              | [:keys("p space")]
  read           | false              | [:click("Show him your reading")]
  keep_notes     | false              | [:click("Start this stone over"), :click("Keep my notes")]
  start_over     | true               | [:click("Start this stone over"), :click("Start over")]
  erase_real     | true               | [:click("Erase kun")]
  erase_false    | true               | [:click("Erase elam")]
  erase_newer    | true               | [:keys("shift+right w"), :click("Erase to")]
  gallery        | true               | [:click("The Well")]
  quarry         | true               | [:click("The Quarry")]
  next_stone     | true               | [:click("Show him your reading"), :click("Next stone")]
  there_and_back | true               | [:click("The Well"), :click("The Doorstep")]
}

fn open_and_dig_twice() -> BrowserTab {
  tab = open_doorstep_listing(["tor", "selami", "kun", "ami", "elam"])
  for _ in 0..2 { tab.click("Dig for a shard") }
  expect says_none_is_missing(tab)
  tab
}

test "a dig's message lasts five seconds, unless its stone is left or any word leaves the list" {
  sequel = each(Sequel.all)
  tab = open_and_dig_twice()
  follow(tab, sequel.steps)
  expect says_none_is_missing(tab) != sequel.ends_message
  wait(5s)
  expect not says_none_is_missing(tab)
}

test "a dig's message goes when another tab takes a word from the list" {
  tab = open_and_dig_twice()
  follow(open_tab("/"), each(Sequel.start_over, Sequel.erase_real, Sequel.erase_false).steps)
  expect not says_none_is_missing(tab)
}

test "a dig's message goes when Back or Forward leaves the stone, even for one with those words" {
  tab = open_tab("/?stone=2")
  notes = listing(["tor", "selami", "kun", "ami"])
  plant(tab, save_of([(1, notes), (2, notes)]))
  for link in ["The Doorstep", "The Well"] { tab.click(link) }
  tab.back()
  tab.click("Dig for a shard")
  expect says_none_is_missing(tab)
  if each(true, false) { tab.back() } else { tab.forward() }
  expect not says_none_is_missing(tab)
}

test "shards alone will read any stone, for one laurel, and a dig after the last is free" {
  set_time_limit(120s)
  (number, word_count) = each((1, 4), (2, 5), (3, 6), (4, 7), (5, 8), (6, 9), (7, 12), (9, 6))
  tab = open_tab("/?stone={number}")
  for _ in 0..=word_count { tab.click("Dig for a shard") }
  expect tab.has_text(css(".toast"), "You have every real word already.")
  tab.click("Show him your reading")
  expect tab.texts(css(".result")) == ["Read in {3 * word_count} questions."]
  expect tab.name_of(css(".result .laurels")) == "1 of 3 laurels"
  expect tab.name_of(css(".notebook .laurels")) == "1 of 3 laurels"
}
