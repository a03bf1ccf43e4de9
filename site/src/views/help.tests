import test_tabs { css, open_tab }

with test_tabs

// This is a laptop's window, zoomed to 200%.
test "the keys can be looked up in a small window" {
  tab = open_tab("/")
  tab.resize(640, 400)
  tab.click("How to play")
  expect tab.is_visible("Playing by keyboard")
}

test "the rules say the same at every width" {
  tab = open_tab("/")
  tab.click("How to play")
  tab.click("Playing by keyboard")
  in_full = tab.texts(css("dialog"))
  expect in_full[0].contains("Write it down")
  tab.resize(each(320, 640, 800, 1000), 600)
  expect tab.texts(css("dialog")) == in_full
}

test "the rules say that the notebook reasons, and that it may miss a wrong reading" {
  tab = open_tab("/")
  tab.click("How to play")
  expect tab.is_visible("Your notebook reasons, for free")
  expect tab.has_text(css("dialog"), "a reading with no warning may still be wrong.")
}

test "he and the rules say what a mark does" {
  tab = open_tab("/")
  tab.click("Pencil")
  expect tab.texts(css(".remark")) == ["Scribble all you like. Pencil never changes my answers."]
  tab.click("How to play")
  expect tab.has_text(
    css("dialog"),
    "A pencil mark says where a space goes, so no word is laid across one.",
  )
  expect tab.has_text(css("dialog"), "only by crossing a mark, all your marks are set aside")
}
