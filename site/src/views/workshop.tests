import test_tabs { BoundingBox, BrowserTab, css, open_blank_tab }
import ../fixtures { listing, relic_at }
import ../planting { plant_notes }
import ../playing { Step, aim_at, ask, bench_line, flagged, follow, move_mouse, select, splice }
import ../rules/notebook { Notebook }

with test_tabs

fn open_phone(width: Int, height: Int) -> BrowserTab {
  tab = open_blank_tab()
  tab.add_touch_screen()
  tab.resize(width, height)
  tab.set_reduced_motion(true)
  tab
}

fn is_within(box: BoundingBox, width: Int, height: Int) -> Bool {
  0.0 <= box.x
    and box.x + box.width <= F64(width)
    and 0.0 <= box.y
    and box.y + box.height <= F64(height)
}

test "on a phone that's on its side, the first letters, the button and his answer are in view" {
  tab = open_phone(844, 390)
  tab.visit("/?stone=7")

  // `select` would scroll the whole stone into view first.
  for letter in [1, 5] { tab.tap(css(".letter:nth-child({letter})")) }
  expect tab.texts(css(".rubbing")) == ["martu"]
  expect is_within(tab.bounding_box("Ask him"), 844, 390)
  expect is_within(tab.bounding_box(css(".remark")), 844, 390)
  tab.click("Ask him")
  expect tab.texts(css(".remark strong")) == ["No."]
  expect is_within(tab.bounding_box(css(".remark")), 844, 390)
  letters = tab.bounding_box(css(".selected"))
  expect is_within(letters, 844, 390) and not letters.overlaps(tab.bounding_box(css(".bench")))
  expect tab.bounding_box(css("h1")).y >= 0.0
}

test "a long splice doesn't swell the bench, and he's asked about all of it" {
  tab = open_phone(390, 844)
  tab.visit("/?stone=7")
  select(tab, 0, 60)
  tab.click("Splice")
  select(tab, 5, 70)
  expect tab.bounding_box(css(".bench")).height <= 281.0
  tab.click("Ask him")
  expect tab.texts(css(".answer .ancient")) == [
    "martumarheskadurmartumarhesenatukakakadurtukakashenenaurhebes"
      + "+marheskadurmartumarhesenatukakakadurtukakashenenaurhebeshkadururhe",
  ]
}

test "on a phone a long line is in view with the buttons, and the bench stays small" {
  (width, height) = each((360, 640), (640, 360))
  tab = open_phone(width, height)
  tab.visit("/?stone=7")
  expect ask(tab, 0, 57) == "Yes."
  splice(tab, (0, 57), (0, 57))
  expect bench_line(tab).starts_with("Must be yes:")
  for part in tab.bounding_boxes(css(".reasoning, .commands button")) {
    expect is_within(part, width, height)
  }

  expect tab.bounding_box(css(".bench")).height <= F64(height) / 3.0
  expect flagged(tab).size == 1 and not tab.overflows_horizontally(css("html"))
}

// Each thing that the bench can hold, at its longest.
table Scene   | notes: Notes | steps: List<Step> {
  greeting    | :blank       | []
  pencil      | :blank       | [:keys("p")]
  long_answer | :blank       | [:keys("space down down down down down space a")]
  long_splice | :blank       | [:keys("space down down down down space s space up up up space")]
  reading     | :real        | [:keys("space down down down down down space")]
  warning     | :whole       | [:keys("space down down down down down space")]
  warned_no   | :whole       | [:keys("space down down down down down space a")]
  read        | :won         | []
}

// With the whole inscription as its one word, a reading gets the longest warning.
type Notes = blank | real | whole | won

// Sets the scene on the King's Stele, which is the tallest stone of the gallery.
fn Scene.set(self, tab: BrowserTab) {
  relic = relic_at(7)
  notes = match @notes {
    :blank => Notebook {}
    :real => listing(relic.words())
    :whole => listing([relic.stone.letters])
    :won => Notebook { ..listing(relic.words()), readings_shown: [relic.words()] }
  }

  plant_notes(tab, 7, notes)
  tab.visit("/?stone=7")
  follow(tab, @steps)
  tab.scroll_by(css(".bench"), 0.0, -2000.0)
}

test "on a phone the bench is in view with the stone, is small, and hides no letter for good" {
  set_time_limit(180s)
  (width, height) = each((844, 390), (390, 844), (640, 360), (360, 640))
  tab = open_phone(width, height)
  each(Scene.all).set(tab)
  expect not tab.overflows_horizontally(css("html"))
  var seen = Set<Int>(), last_top: F64? = none

  // Scrolls down until the stone has gone, or the page ends.
  loop {
    (stone, bench) = (tab.bounding_box(css(".stone")), tab.bounding_box(css(".bench")))
    if stone.y + stone.height <= 0.0 or stone.y == last_top { break }
    expect is_within(bench, width, height) and bench.height <= F64(height) / 3.0
    parts = tab.bounding_boxes(
      css(".bench :is(.remark, .reasoning:not(:empty), .rubbing, small, button, a)")
    )
    for part in parts {
      expect is_within(part, width, height) and parts.count(other => other.overlaps(part)) == 1
    }

    for at, letter in tab.bounding_boxes(css(".letter")) {
      if is_within(letter, width, height) and not letter.overlaps(bench) { seen.add(at) }
    }

    last_top = stone.y
    tab.scroll_by(css(".bench"), 0.0, 150.0)
  }

  expect seen.size == 104
}

test "in any window, the stone stays still under a drag, whatever the bench holds before or after" {
  set_time_limit(180s)
  (width, height) = each((1920, 1080), (1366, 768), (1024, 768), (800, 1000), (390, 844))
  tab = open_blank_tab()
  tab.resize(width, height)
  tab.set_reduced_motion(true)
  each(Scene.greeting, Scene.long_splice, Scene.warned_no).set(tab)

  // At the foot of the page, a bench that shrinks could pull the page down.
  for scroll in [2000.0, -2000.0] {
    tab.scroll_by(css(".bench"), 0.0, scroll)
    (stone, bench) = (tab.bounding_box(css(".stone")), tab.bounding_box(css(".bench")))
    letters = tab.bounding_boxes(css(".letter"))
    in_view = List
      .filled_by(letters.size, at => at)
      .filter(at => is_within(letters[at], width, height) and not letters[at].overlaps(bench))
    (first, last) = (in_view[0], in_view[in_view.size - 1])
    (from, to) = (aim_at(tab, first), aim_at(tab, last))
    move_mouse(tab, from)
    tab.pointer_down()
    expect tab.bounding_box(css(".stone")) == stone
    move_mouse(tab, to)
    expect tab.bounding_box(css(".stone")) == stone
    tab.pointer_up()
    expect tab.bounding_box(css(".stone")) == stone
    expect tab.texts(css(".rubbing:not(.held)")) == [relic_at(7).stone.letters[first..last + 1]]
  }
}
