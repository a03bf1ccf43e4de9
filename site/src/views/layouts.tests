// How the stone and the bench share a small window.
import test_tabs { BrowserTab, css, open_blank_tab, open_tab, wait }
import ../playing { ask, bench_line, flagged, position, select, splice }
import ./scenes { Scene, is_within }

with test_tabs

fn open_phone(width: Int, height: Int) -> BrowserTab {
  tab = open_blank_tab()
  tab.add_touch_screen()
  tab.resize(width, height)
  tab.set_reduced_motion(true)
  tab
}

test "on a phone that's on its side, the first letters, the button and his answer are in view" {
  tab = open_phone(844, 390)
  tab.visit("/?stone=7")

  // `select` would scroll the whole stone into view first.
  for letter in [1, 5] { tab.tap(css(".letter:nth-child({letter})")) }
  expect tab.texts(css(".rubbing")) == ["martu"]
  expect is_within(tab.bounding_box("Ask him"), 844, 390)
  expect is_within(tab.bounding_box(css(".remark")), 844, 390)
  tab.click("Ask him")
  expect tab.texts(css(".remark strong")) == ["No."]
  expect is_within(tab.bounding_box(css(".remark")), 844, 390)
  letters = tab.bounding_box(css(".selected"))
  expect is_within(letters, 844, 390) and not letters.overlaps(tab.bounding_box(css(".bench")))
  expect tab.bounding_box(css("h1")).y >= 0.0
}

test "a long splice doesn't swell the bench, and he's asked about all of it" {
  tab = open_phone(390, 844)
  tab.visit("/?stone=7")
  select(tab, 0, 60)
  tab.click("Splice")
  select(tab, 5, 70)
  expect tab.bounding_box(css(".bench")).height <= 281.0
  tab.click("Ask him")
  expect tab.texts(css(".answer .ancient")) == [
    "martumarheskadurmartumarhesenatukakakadurtukakashenenaurhebes"
      + "+marheskadurmartumarhesenatukakakadurtukakashenenaurhebeshkadururhe",
  ]
}

test "on a phone a long line is in view with the buttons, and the bench stays small" {
  (width, height) = each((360, 640), (640, 360))
  tab = open_phone(width, height)
  tab.visit("/?stone=7")
  expect ask(tab, 0, 57) == "Yes."
  splice(tab, (0, 57), (0, 57))
  expect bench_line(tab).starts_with("Must be yes:")
  for part in tab.bounding_boxes(css(".reasoning, .commands button")) {
    expect is_within(part, width, height)
  }

  expect tab.bounding_box(css(".bench")).height <= F64(height) / 3.0
  expect flagged(tab).size == 1 and not tab.overflows_horizontally(css("html"))
}

test "on a phone the bench is in view with the stone, is small, and hides no letter for good" {
  set_time_limit(180s)
  (width, height) = each((844, 390), (390, 844), (640, 360), (360, 640))
  tab = open_phone(width, height)
  each(Scene.all).set(tab)
  expect not tab.overflows_horizontally(css("html"))
  var seen = Set<Int>(), last_top: F64? = none

  // Scrolls down until the stone has gone, or the page ends.
  loop {
    (stone, bench) = (tab.bounding_box(css(".stone")), tab.bounding_box(css(".bench")))
    if stone.y + stone.height <= 0.0 or stone.y == last_top { break }
    expect is_within(bench, width, height) and bench.height <= F64(height) / 3.0
    parts = tab.bounding_boxes(
      css(".bench :is(.remark, .reasoning:not(:empty), .rubbing, small, button, a)")
    )
    for part in parts {
      expect is_within(part, width, height) and parts.count(other => other.overlaps(part)) == 1
    }

    for at, letter in tab.bounding_boxes(css(".letter")) {
      if is_within(letter, width, height) and not letter.overlaps(bench) { seen.add(at) }
    }

    last_top = stone.y
    tab.scroll_by(css(".bench"), 0.0, 150.0)
  }

  expect seen.size == 104
}

test "on a phone the largest stone fits, and the bench is in reach" {
  tab = open_tab("/?stone=7")
  tab.resize(360, 700)
  wait(2s)
  expect not tab.overflows_horizontally(css("html"))
  expect tab.bounding_box("Ask him").y < 660.0
  expect position(tab, 8).1 < position(tab, 9).1
  expect ask(tab, 8, 10) == "Yes."
}

test "choosing a tall stone on a phone doesn't scroll the top bar away" {
  tab = open_tab("/")
  tab.resize(360, 640)
  tab.click("The King's Stele")
  expect tab.bounding_box(css("h1")).y >= 0.0
}
