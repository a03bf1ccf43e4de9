import test_tabs { css, open_tab }
import ../fixtures { about, relic_at }
import ../planting { plant_notes }
import ../rules/notebook { Notebook }

with test_tabs

test "shards count against the laurels on a stone's link" {
  tab = open_tab("/")
  for _ in 0..4 { tab.click("Dig for a shard") }
  tab.click("Show him your reading")
  expect tab.texts(css(".result")) == ["Read in 12 questions."]
  expect tab.name_of(css("nav .read")) == "The Doorstep, 1 of 3 laurels"
}

// The most questions that earn three laurels, and two, on each stone of the gallery.
const limits = [(5, 10), (6, 12), (7, 15), (8, 17), (9, 20), (10, 22), (13, 30)]

test "on each side of each limit, a stone's link shows the laurels that its result shows" {
  set_time_limit(120s)
  at = each(0..limits.size)
  (relic, (for_three, for_two)) = (relic_at(at + 1), limits[at])
  (cost, laurels) = each((for_three, 3), (for_three + 1, 2), (for_two, 2), (for_two + 1, 1))

  // A shard and a wrong reading cost four, and questions make up the rest.
  words = relic.words()
  notes = Notebook {
    questions: List.filled_by(cost - 4, last => about(0, last)),
    readings_shown: [[relic.stone.letters], words],
    shards: [words[0]],
  }

  tab = open_tab("/?stone={at + 1}")
  plant_notes(tab, at + 1, notes)
  expect tab.texts(css(".result")) == ["Read in {cost} questions."]
  for place in [".result", "footer"] {
    expect tab.name_of(css("{place} .laurels")) == "{laurels} of 3 laurels"
  }

  // The link is the same from any other stone.
  for from in [relic.title + ", {laurels} of 3 laurels", "The Quarry"] {
    tab.click(from)
    expect tab.name_of(css("nav .read")) == "{relic.title}, {laurels} of 3 laurels"
    expect tab.texts(css("nav .read")) == ["•".repeat(laurels)]
  }
}
