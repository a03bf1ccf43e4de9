import test_tabs { BrowserTab, css, open_tab }
import ./playing { ask, solve_doorstep, write }

with test_tabs

fn is_warned(tab: BrowserTab) -> Bool {
  tab.is_visible("Your changes couldn't be saved on this device.")
}

test "a dismissed notice comes back with the next move that isn't saved" {
  tab = open_tab("/")
  tab.set_storage_full(true)
  for (first, last) in [(0, 2), (3, 8)] {
    ask(tab, first, last)
    expect is_warned(tab)
    tab.click("Dismiss")
    expect not is_warned(tab)
  }
}

test "once there's room, a stone that's read is saved beside another tab's notes" {
  tab = open_tab("/")
  tab.set_storage_full(true)
  ask(tab, 0, 2)
  tab.click("Dismiss")
  tab.set_storage_full(false)
  second = open_tab("/?stone=2")
  write(second, 0, 1)
  second.close()
  solve_doorstep(tab)
  expect not is_warned(tab)
  tab.reload()
  expect tab.texts(css(".remark strong")) == ["Well read."]
  tab.click("The Well")
  expect tab.texts(css("#words .word")) == ["lu"]
}
