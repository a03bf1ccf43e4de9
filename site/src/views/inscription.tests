import test_tabs { BrowserTab, css, open_tab, wait }
import ../commands { Command }
import ../planting { saved_text }
import ../playing {
  Step, covered, follow, mark_after, point_at, position, press_keys, select, spacing, write,
}

with test_tabs

test "a drag selects across rows, and outlines the other appearances" {
  tab = open_tab("/")
  select(tab, 11, 9)
  expect covered(tab, "selected") == ["9-9", "10-11"]
  expect covered(tab, "echo") == ["18-19", "20-20"]
  point_at(tab, 25)
  expect covered(tab, "selected") == ["9-9", "10-11"]
}

test "clicking both ends selects a stretch, but a drag after one click starts afresh" {
  tab = open_tab("/")
  select(tab, 6, 6)
  select(tab, 8, 8)
  expect covered(tab, "selected") == ["6-8"]
  expect covered(tab, "echo") == ["15-17", "21-23", "24-26"]
  select(tab, 0, 0)
  select(tab, 27, 29)
  expect covered(tab, "selected") == ["27-29"]
}

test "a touch that's interrupted leaves the selection as it was" {
  tab = open_tab("/")
  select(tab, 0, 2)
  (x, y) = position(tab, 12)
  tab.finger_down(css("#inscription"), x, y)
  tab.finger_move(css("#inscription"), x + 84.0, y)
  expect covered(tab, "selected") == ["12-14"]
  tab.cancel_touch()
  expect covered(tab, "selected") == ["0-2"]
}

test "the pencil marks the gap that's tapped, and a second tap rubs it out" {
  tab = open_tab("/")
  tab.click("Pencil")
  for letter in [2, 14, 29, 2] { select(tab, letter, letter) }
  expect tab.count(css(".selected")) == 0
  tab.reload()
  letters = tab.bounding_boxes(css(".letter"))
  expect letters[14].x < tab.bounding_box(css(".mark")).x < letters[15].x
}

test "the keyboard can select, splice, ask, write and mark" {
  tab = open_tab("/")
  tab.focus(css("#inscription"))
  for key in "left up shift+right shift+right shift+right shift+left a w".words() { tab.press(key) }
  expect tab.texts(css("#words li")) == ["tor ×2 he said yes"]
  for key in "down space right space s down space a".words() { tab.press(key) }
  expect tab.texts(css(".answer")) == ["se+i no", "tor yes"]
  expect tab.texts(css("#cursor")) == ["i, letter 24"]
  for key in "escape p space".words() { tab.press(key) }
  expect tab.count(css(".rubbing")) == 0 and tab.count(css(".mark")) == 1
}

// The letter before each mark, once they've all stopped moving.
fn marked_after(tab: BrowserTab) -> List<Int> {
  wait(2s)
  letters = tab.bounding_boxes(css(".letter"))
  tab.bounding_boxes(css(".mark")).map(mark => {
    letters.find_last_where(letter => letter.x < mark.x and letter.y < mark.y + mark.height)
      else panic("it follows no letter")
  })
}

test "the cursor stops at the last letter, after which there's no gap to mark" {
  tab = open_tab("/")
  press_keys(tab, "p down down" + " right".repeat(10))
  expect tab.texts(css("#cursor")) == ["r, letter 30"]
  press_keys(tab, "space")
  expect tab.count(css(".mark")) == 0 and saved_text(tab) is none
  press_keys(tab, "down left space")
  expect tab.texts(css("#cursor")) == ["o, letter 29"] and marked_after(tab) == [28]
}

test "at a phone's width the rows are shorter, and keep the spaces, the marks and the selection" {
  tab = open_tab("/")
  tab.resize(601, 800)
  write(tab, 9, 11)
  mark_after(tab, [2])
  select(tab, 6, 8)
  wide = "torselami k/un selami ku/n amiamitor"
  expect spacing(tab) == wide
  tab.resize(600, 800)
  expect spacing(tab) == "torselam/i kun sela/mi kun ami/amitor"
  expect marked_after(tab) == [2] and covered(tab, "selected") == ["6-7", "8-8"]
  tab.resize(601, 800)
  expect spacing(tab) == wide
}

test "a shortcut works when nothing has the focus, but not behind the rules" {
  tab = open_tab("/")
  tab.press("p")
  expect tab.attribute("Pencil", "aria-pressed") == "true"
  tab.click("How to play")
  expect tab.is_visible("The whole inscription divides in just one way.")
  tab.press("p")
  tab.click("Back to the stone")
  expect tab.attribute("Pencil", "aria-pressed") == "true"
}

test "S leaves the pencil in hand while Splice is disabled" {
  tab = open_tab("/?stone=9223372036854775806")
  tab.click("Try another")
  for key in ["p", "s"] { tab.press(key) }
  expect tab.is_disabled("Splice") and tab.attribute("Pencil", "aria-pressed") == "true"
}

test "Clear and Escape put the pencil down" {
  tab = open_tab("/")
  tab.press("p")
  expect tab.is_enabled("Clear")
  tab.press("s")
  expect tab.attribute("Pencil", "aria-pressed") == "true"
  if each(true, false) { tab.press("escape") } else { tab.click("Clear") }
  expect tab.attribute("Pencil", "aria-pressed") == "false" and tab.is_disabled("Clear")
}

// All that a player can have in hand, once they've dug up TOR.
table Hand     | steps: List<Step> {
  nothing      | []
  pencil       | [:keys("p")]
  one_tap      | [:keys("space")]
  new_word     | [:keys("shift+right")]
  listed_word  | [:keys("shift+right shift+right")]
  half_splice  | [:keys("space s")]
  splice       | [:keys("space s right space")]
  asked_splice | [:keys("space s right space a")]
}

test "a key does just what its button does, and nothing while that's disabled" {
  (hand, command) = (each(Hand.all), each(Command.all))
  (keyed, clicked) = (open_tab("/"), open_tab("/", browser: "mouse"))
  for tab in [keyed, clicked] {
    tab.click("Dig for a shard")
    follow(tab, hand.steps)
  }

  keyed.press(command.shortcut)
  if clicked.is_enabled(command.label) { clicked.click(command.label) }
  expect keyed.texts(css("main")) == clicked.texts(css("main"))
}

test "lifting a stray finger doesn't end a drag" {
  tab = open_tab("/")
  tab.finger_down(css("#inscription"), 500.0, 280.0)
  point_at(tab, 3)
  tab.pointer_down()
  tab.finger_up()
  point_at(tab, 8)
  expect covered(tab, "selected") == ["3-8"]
}

test "a key that's been looked up in the rules works once they're closed" {
  tab = open_tab("/")
  select(tab, 0, 2)
  tab.click("How to play")
  tab.click("Back to the stone")
  tab.press("a")
  expect tab.texts(css(".answer")) == ["tor yes"]
}

// Every way from a control back to a stone.
table Way      | steps: List<Step> {
  close_rules  | [:click("How to play"), :click("Back to the stone")]
  escape_rules | [:click("How to play"), :escape]
  gallery      | [:click("The Well")]
  quarry       | [:click("The Well"), :click("The Quarry")]
  another      | [:click("Try another")]
  same_stone   | [:click("The Quarry"), :click("The Quarry")]
}

test "every control that leads to a stone leaves the shortcuts working" {
  way = each(Way.all)
  tab = open_tab("/?stone=8")
  follow(tab, way.steps)
  tab.press("p")
  expect tab.attribute("Pencil", "aria-pressed") == "true"
}
