// The stone that's being played, its notebook and the moves on it. No view is handed a stone until
// it's been read, so what this file shares is all that the page can give away. Whatever it works
// out from a stone needs a line in rules/secrecy.stet.
import ./address
import ./rules/evidence { Evidence, Survey }
import ./rules/findings { Findings, Objection }
import ./rules/laurels { Allowance }
import ./rules/question { Question }
import ./rules/shelf { Move, Shelf }
import ./rules/stone { Stone }
import ./saving
import ./stones/gallery
import ./stones/quarry
import ./stones/relic { Look, Relic }

// A stone of the gallery, as its link shows it.
pub data Exhibit { title: Text, look: Look, laurels: Int }

live relic = if address.is_in_quarry {
  quarry.dig_up(address.stone_number)
} else {
  gallery.relics()[address.stone_number - 1]
}

pub live title = @relic.title
pub live caption = @relic.caption
pub live look = @relic.look
pub live letters = @relic.stone.letters
pub live vocabulary_size = @relic.stone.vocabulary_size()
pub live notes = saving.shelf.notebook_for(@relic.stone)
live survey = Survey(@notes, @relic.stone)
pub live spacing = @survey.spacing
pub live answers = @notes.answers(@relic.stone)
pub live findings = Findings(@notes, @relic.stone)
pub live stage = @notes.stage(@relic.stone)
pub live is_solved = @stage == :solved
pub live solved_relic: Relic? = if @is_solved { @relic } else { none }
pub live allowance = Allowance(@vocabulary_size)
pub live wrong_readings = @notes.wrong_readings(@relic.stone)
pub live cost = @notes.cost(@relic.stone)

// Only a reading that he could be shown gets a warning.
pub live objection: Objection? = if @stage == :ready {
  @findings.objection_to(@spacing.reading(), @vocabulary_size)
} else {
  none
}

pub live exhibits = gallery.relics()
  .map(it => Exhibit { title: it.title, look: it.look, laurels: laurels_for(it.stone) })

// It's 0 for a stone that hasn't been read.
fn laurels_for(stone: Stone) -> Int {
  kept = saving.shelf.notebook_for(stone)
  if kept.is_solved(stone) {
    Allowance(stone.vocabulary_size()).laurels(kept.cost(stone))
  } else {
    0
  }
}

// Any change also makes this the stone that was last played.
fn change<R: Owned>(make_change: pure fn(edit Shelf, Stone) -> R) -> R {
  played = copy @relic.stone
  (played_number, is_quarried) = (address.stone_number, address.is_in_quarry)
  saving.change(it => {
    it.keep_place(played_number, is_quarried)
    make_change(edit it, played)
  })
}

fn play(move: Move) -> ignorable Text? { change((it, stone) => it.play(stone, move)) }

// What the stonecutter said about a question's letters, if he has been asked.
pub fn recall(question: Question) -> Bool? { @notes.recall(@relic.stone, question.on(@letters)) }

pub fn evidence_on(word: Str) -> Evidence { @survey.evidence_on(word) }

pub fn ask(question: Question) { play(:ask(question)) }

pub fn write(word: Str) { play(:write(word)) }

pub fn erase(word: Str) { play(:erase(word)) }

pub fn toggle_mark(at: Size) { play(:toggle_mark(at)) }

pub fn show_reading() { play(:show_reading) }

// Returns the word that it added to the list, if any.
pub fn dig() -> Text? { play(:dig) }

pub fn start_over() { change((it, stone) => it.start_over(stone)) }
