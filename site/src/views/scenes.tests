// What the tests of the layouts and of the still stone share.
import test_tabs { BoundingBox, BrowserTab, css }
import ../fixtures { listing, relic_at }
import ../planting { plant_notes }
import ../playing { Step, follow }
import ../rules/notebook { Notebook }

// Each thing that the bench can hold, at its longest.
pub table Scene | notes: Notes | steps: List<Step> {
  greeting      | :blank       | []
  pencil        | :blank       | [:keys("p")]
  long_answer   | :blank       | [:keys("space down down down down down space a")]
  long_splice   | :blank       | [:keys("space down down down down space s space up up up space")]
  reading       | :real        | [:keys("space down down down down down space")]
  warning       | :whole       | [:keys("space down down down down down space")]
  warned_no     | :whole       | [:keys("space down down down down down space a")]
  read          | :won         | []
}

// With the whole inscription as its one word, a reading gets the longest warning.
pub type Notes = blank | real | whole | won

// Sets the scene on the King's Stele, which is the tallest stone of the gallery.
pub fn Scene.set(self, tab: BrowserTab) {
  relic = relic_at(7)
  notes = match @notes {
    :blank => Notebook {}
    :real => listing(relic.words())
    :whole => listing([relic.stone.letters])
    :won => Notebook { ..listing(relic.words()), readings_shown: [relic.words()] }
  }

  plant_notes(tab, 7, notes)
  tab.visit("/?stone=7")
  follow(tab, @steps)
  tab.scroll_by(css(".bench"), 0.0, -2000.0)
}

pub fn is_within(box: BoundingBox, width: Int, height: Int) -> Bool {
  0.0 <= box.x
    and box.x + box.width <= F64(width)
    and 0.0 <= box.y
    and box.y + box.height <= F64(height)
}
