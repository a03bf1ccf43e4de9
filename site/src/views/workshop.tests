import test_tabs { BoundingBox, BrowserTab, css, open_blank_tab, wait }
import ../playing { select }

with test_tabs

fn open_phone(width: Int, height: Int) -> BrowserTab {
  tab = open_blank_tab()
  tab.add_touch_screen()
  tab.resize(width, height)
  tab.set_reduced_motion(true)
  tab
}

fn is_within(box: BoundingBox, width: Int, height: Int) -> Bool {
  0.0 <= box.x
    and box.x + box.width <= F64(width)
    and 0.0 <= box.y
    and box.y + box.height <= F64(height)
}

test "on a phone that's on its side, the first letters, the button and his answer are in view" {
  tab = open_phone(844, 390)
  tab.visit("/?stone=7")
  select(tab, 0, 4)
  expect tab.texts(css(".rubbing")) == ["martu"]
  expect is_within(tab.bounding_box("Ask him"), 844, 390)
  expect is_within(tab.bounding_box(css(".remark")), 844, 390)
  tab.click("Ask him")
  expect tab.texts(css(".remark strong")) == ["No."]
  expect is_within(tab.bounding_box(css(".remark")), 844, 390)
  letters = tab.bounding_box(css(".selected"))
  expect is_within(letters, 844, 390) and not letters.overlaps(tab.bounding_box(css(".bench")))
  expect tab.bounding_box(css("h1")).y >= 0.0
}

test "a long splice doesn't swell the bench, and he's asked about all of it" {
  tab = open_phone(390, 844)
  tab.visit("/?stone=7")
  select(tab, 0, 60)
  tab.click("Splice")
  select(tab, 5, 70)
  expect tab.bounding_box(css(".bench")).height <= 281.0
  tab.click("Ask him")
  expect tab.texts(css(".answer .ancient")) == [
    "martumarheskadurmartumarhesenatukakakadurtukakashenenaurhebes"
      + "+marheskadurmartumarhesenatukakakadurtukakashenenaurhebeshkadururhe",
  ]
}
