import test_tabs { BrowserTab, css, open_blank_tab, open_tab }
import ../fixtures { relic_at }
import ../playing { bench_line, select }
import ./scenes { Scene, is_within }

with test_tabs

// Where a letter's middle is in the window.
fn aim_at(tab: BrowserTab, at: Int) -> (F64, F64) {
  box = tab.bounding_box(css(".letter:nth-child({at + 1})"))
  (box.x + box.width / 2.0, box.y + box.height / 2.0)
}

// A hand doesn't follow the stone if that moves, as `select` does.
fn move_mouse(tab: BrowserTab, to: (F64, F64)) {
  page = tab.bounding_box(css("html"))
  tab.point_at(css("html"), to.0 - page.x, to.1 - page.y)
}

fn drag_mouse(tab: BrowserTab, from: (F64, F64), to: (F64, F64)) {
  move_mouse(tab, from)
  tab.pointer_down()
  move_mouse(tab, to)
  tab.pointer_up()
}

test "after a long selection, a level drag stays in its row" {
  (width, height, last, above) =
    each((1920, 1080, 103, 0.0), (1280, 1024, 79, 0.0), (1024, 768, 29, 6.0))
  tab = open_tab("/?stone=7")
  tab.resize(width, height)
  select(tab, 0, last)
  (x, y) = aim_at(tab, 36)
  drag_mouse(tab, (x, y - above), (aim_at(tab, 40).0, y - above))
  expect tab.texts(css(".rubbing")) == ["kadur"]
}

test "after a long selection, a click that slips by a pixel selects one letter" {
  tab = open_tab("/?stone=7")
  tab.resize(1920, 1080)
  select(tab, 0, 103)
  (x, y) = aim_at(tab, 38)
  drag_mouse(tab, (x, y), (x + 1.0, y))
  expect tab.texts(css(".rubbing")) == ["d"]
}

test "in a wide window, the stone stays where it is as the line comes" {
  tab = open_tab("/?stone={each(1, 7)}")
  (width, height) = each((1024, 768), (1280, 800), (1920, 1080))
  tab.resize(width, height)
  tab.click("Dig for a shard")
  select(tab, 0, 3)
  before = tab.bounding_box(css(".stone"))
  select(tab, 0, 2)
  expect bench_line(tab).starts_with("Must be yes:") and tab.bounding_box(css(".stone")) == before
}

test "in any window, the stone stays still under a drag, whatever the bench holds before or after" {
  set_time_limit(180s)
  (width, height) = each((1920, 1080), (1366, 768), (1024, 768), (800, 1000), (390, 844))
  tab = open_blank_tab()
  tab.resize(width, height)
  tab.set_reduced_motion(true)
  each(Scene.greeting, Scene.long_splice, Scene.warned_no).set(tab)

  // At the foot of the page, a bench that shrinks could pull the page down.
  for scroll in [2000.0, -2000.0] {
    tab.scroll_by(css(".bench"), 0.0, scroll)
    (stone, bench) = (tab.bounding_box(css(".stone")), tab.bounding_box(css(".bench")))
    letters = tab.bounding_boxes(css(".letter"))
    in_view = List
      .filled_by(letters.size, at => at)
      .filter(at => is_within(letters[at], width, height) and not letters[at].overlaps(bench))
    (first, last) = (in_view[0], in_view[in_view.size - 1])
    (from, to) = (aim_at(tab, first), aim_at(tab, last))
    move_mouse(tab, from)
    tab.pointer_down()
    expect tab.bounding_box(css(".stone")) == stone
    move_mouse(tab, to)
    expect tab.bounding_box(css(".stone")) == stone
    tab.pointer_up()
    expect tab.bounding_box(css(".stone")) == stone
    expect tab.texts(css(".rubbing:not(.held)")) == [relic_at(7).stone.letters[first..last + 1]]
  }
}
