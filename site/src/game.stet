// The stone that's being played, and the notebooks that the browser keeps. No view is handed a
// stone until it's been read, so what this file shares is all that the page can give away. Whatever
// it works out from a stone needs a line in rules/secrecy.stet.
import json { Json }
import router
import storage
import ./rules/evidence { Evidence }
import ./rules/laurels { Allowance }
import ./rules/notebook { Notebook }
import ./rules/question { Question }
import ./rules/stone { Stone }
import ./stones/gallery
import ./stones/quarry
import ./stones/relic { Look, Relic }

// The gallery's stones are numbered from 1, and the quarry's go on from there. The limit keeps a
// link to the next stone from overflowing.
type StoneNumber = Int where 1 <= it < Int.max_value()

const first_quarry_number: StoneNumber = gallery.relics().size + 1

// Notebooks are filed under their stones' letters, so none can be opened beside the wrong stone.
data Shelf {
  notebooks: Map<Text, Notebook> = Map(),
  last_played: StoneNumber = 1,
  last_quarried: StoneNumber? = none,
}

Shelf is Json

// A stone of the gallery, as its link shows it.
pub data Exhibit { title: Text, look: Look, laurels: Int }

live shelf = storage.slot("shelf", Shelf {})

pub live number = number_in_address() else @shelf.value.last_played
pub live next_number: StoneNumber = StoneNumber.of(@number + 1) else first_quarry_number
pub live is_in_quarry = @number > gallery.relics().size
pub live quarry_number = @shelf.value.last_quarried else first_quarry_number
live relic = if @is_in_quarry { quarry.dig_up(@number) } else { gallery.relics()[@number - 1] }
pub live title = @relic.title
pub live caption = @relic.caption
pub live look = @relic.look
pub live letters = @relic.stone.letters
pub live vocabulary_size = @relic.stone.vocabulary_size()
pub live notes = notebook_for(@relic.stone)
pub live pieces = @notes.pieces(@relic.stone)
pub live answers = @notes.answers(@relic.stone)
pub live stage = @notes.stage(@relic.stone)
pub live is_solved = @stage == :solved
pub live solved_relic: Relic? = if @is_solved { @relic } else { none }
pub live allowance = Allowance(@vocabulary_size)
pub live wrong_readings = @notes.wrong_readings(@relic.stone)
pub live cost = @notes.cost(@relic.stone)

pub live exhibits = gallery.relics()
  .map(it => Exhibit { title: it.title, look: it.look, laurels: laurels_for(it.stone) })

// Once the address names the stone, it can be sent to a friend, and play in another tab can't swap
// the stone in this one.
task name_the_stone {
  run while number_in_address() is none

  router.replace("?stone={@number}")
}

fn number_in_address() -> StoneNumber? { StoneNumber.of(try router.query("stone")?.to_int()) }

// It's 0 for a stone that hasn't been read.
fn laurels_for(stone: Stone) -> Int {
  kept = notebook_for(stone)
  if kept.is_solved(stone) {
    Allowance(stone.vocabulary_size()).laurels(kept.cost(stone))
  } else {
    0
  }
}

fn notebook_for(stone: Stone) -> Notebook {
  @shelf.value.notebooks.get(stone.letters) else Notebook {}
}

fn change<R: Owned>(make_change: pure fn(edit Notebook, Stone) -> R) -> R {
  played = copy @relic.stone
  (played_number, is_quarried) = (@number, @is_in_quarry)
  @shelf.change(it => {
    it.last_played = played_number
    if is_quarried { it.last_quarried = played_number }
    make_change(edit it.notebooks.get_or_insert(played.letters, Notebook {}), played)
  })
}

// Makes a move, unless the stone has been read. That's judged by the newest saved notes, since this
// tab may have missed another's.
fn play<R: Owned>(make_move: pure fn(edit Notebook, Stone) -> R) -> ignorable R? {
  change((notebook, stone) => {
    if notebook.is_solved(stone) { none } else { some(make_move(edit notebook, stone)) }
  })
}

// What the stonecutter said about a question's letters, if he has been asked.
pub fn recall(question: Question) -> Bool? { @notes.recall(@relic.stone, question.on(@letters)) }

pub fn evidence_on(word: Str) -> Evidence {
  evidence.evidence_on(word, @pieces, @notes, @relic.stone)
}

pub fn ask(question: Question) { play((notebook, stone) => notebook.ask(stone, question)) }

pub fn write(word: Str) { play((notebook, _) => notebook.pencil.write(word)) }

pub fn erase(word: Str) { play((notebook, _) => notebook.pencil.erase(word)) }

pub fn toggle_mark(at: Size) { play((notebook, _) => notebook.pencil.toggle_mark(at)) }

pub fn show_reading() { play((notebook, stone) => notebook.show_reading(stone)) }

// Returns whether a word was added to the list.
pub fn dig() -> Bool {
  has_added = play((notebook, stone) => {
    listed = notebook.pencil.words()
    notebook.dig(stone) is some(word) and not listed.has(word)
  })

  has_added == true
}

pub fn start_over() { change((notebook, _) => notebook = Notebook {}) }
