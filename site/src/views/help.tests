import test_tabs { open_tab }

with test_tabs

// This is a laptop's window, zoomed to 200%.
test "the keys can be looked up in a small window" {
  tab = open_tab("/")
  tab.resize(640, 400)
  tab.click("How to play")
  expect tab.is_visible("Playing by keyboard")
}
