// Steps that the page tests share. Most of them play the doorstep, which is carved like this:
//
//      0  T O R S E L A M I K
//     10  U N S E L A M I K U
//     20  N A M I A M I T O R
import test_tabs { BrowserTab, css }

// Presses each key on the stone in turn, as in "shift+right a".
pub fn press_keys(tab: BrowserTab, keys: Str) {
  for key in keys.words() { tab.press_in(css("#inscription"), key) }
}

// For a table of things that a player can do. `keys` are pressed on the stone, and `escape`
// wherever the focus is.
pub type Step = click(label: Text) | keys(Text) | escape

pub fn follow(tab: BrowserTab, steps: [Step]) {
  for step in steps {
    match step {
      :click(label) => tab.click(label)
      :keys(keys) => press_keys(tab, keys)
      :escape => tab.press("escape")
    }
  }
}

// Where the page has drawn a letter's middle.
pub fn position(tab: BrowserTab, at: Int) -> (F64, F64) {
  style = tab.attribute(css(".letters > :nth-child({at + 1})"), "style") else panic("no style")
  numbers =
    style.replace("px", " ").replace(":", " ").words().list().filter_map(word => word.to_float())
  (numbers[0], numbers[1])
}

pub fn point_at(tab: BrowserTab, at: Int) {
  (x, y) = position(tab, at)
  tab.point_at(css("#inscription"), x + 5.0, y)
}

pub fn select(tab: BrowserTab, first: Int, last: Int) {
  point_at(tab, first)
  tab.pointer_down()
  point_at(tab, last)
  tab.pointer_up()
}

// The first and last letters that each rectangle of a highlight covers, as in "3-9".
pub fn covered(tab: BrowserTab, kind: Str) -> List<Text> {
  letters = tab.bounding_boxes(css(".letter"))
  tab.bounding_boxes(css(".{kind} rect")).map(box => {
    first = letters.find_where(letter => letter.overlaps(box)) else panic("it covers no letter")
    last = letters.find_last_where(letter => letter.overlaps(box)) else first
    "{first}-{last}"
  })
}

// Returns "Yes." or "No."
pub fn ask(tab: BrowserTab, first: Int, last: Int) -> ignorable Text {
  select(tab, first, last)
  tab.click("Ask him")
  tab.texts(css(".remark strong")).join("")
}

pub fn splice(tab: BrowserTab, first: (Int, Int), second: (Int, Int)) {
  select(tab, first.0, first.1)
  tab.click("Splice")
  select(tab, second.0, second.1)
}

// The notebook's line on the bench, which is empty if it has nothing to say. The page's styles put
// the invented letters in capitals.
pub fn bench_line(tab: BrowserTab) -> Text { tab.texts(css(".reasoning")).join("") }

pub fn is_warned(tab: BrowserTab) -> Bool {
  tab.is_visible("Your changes couldn't be saved on this device.")
}

// Each answer that's flagged, with its flag.
pub fn flagged(tab: BrowserTab) -> List<Text> { tab.texts(css(".answers li:has(.flag)")) }

pub fn write(tab: BrowserTab, first: Int, last: Int) {
  select(tab, first, last)
  tab.click("Write it down")
}

// Marks the gap after each letter, or rubs its mark out.
pub fn mark_after(tab: BrowserTab, letters: [Int]) {
  tab.click("Pencil")
  for letter in letters { select(tab, letter, letter) }
  tab.click("Pencil")
}

// Reads the stone back from where its letters are drawn, with a slash between rows.
pub fn spacing(tab: BrowserTab, letters: Str = "torselamikunselamikunamiamitor") -> Text {
  spots = List.filled_by(letters.size, at => position(tab, at))
  usual_step = spots[1].0 - spots[0].0
  var text: Text = letters[..1]
  for at in 1..letters.size {
    if spots[at].1 != spots[at - 1].1 {
      text.add("/")
    } else if spots[at].0 - spots[at - 1].0 > usual_step + 1.0 {
      text.add(" ")
    }

    text.add(letters[at..at + 1])
  }

  text
}

pub fn solve_doorstep(tab: BrowserTab) {
  for (first, last) in [(0, 2), (3, 8), (9, 11), (21, 23)] { write(tab, first, last) }
  tab.click("Show him your reading")
}
