// The stone that's being played, and the notebooks that the browser keeps.
import json { Json }
import storage
import ./rules/laurels { Allowance }
import ./rules/notebook { Notebook }
import ./rules/question { Question }
import ./rules/reading { space_out }
import ./rules/stone { Stone }
import ./stones/gallery

// Notebooks are filed under their stones' letters, so none can be opened beside the wrong stone.
data Shelf { notebooks: Map<Text, Notebook> = Map() }
Shelf is Json

live shelf = storage.slot("shelf", Shelf {})

pub live relic = gallery.relics[0]
pub live letters = @relic.stone.letters
pub live notes = notebook_for(@relic.stone)
pub live pieces = space_out(@notes.pencil.words(), @letters)
pub live answers = @notes.answers(@relic.stone)
pub live stage = @notes.stage(@relic.stone)
pub live is_solved = @stage == :solved
pub live allowance = Allowance(@relic.stone.vocabulary_size())
pub live cost = @notes.cost(@relic.stone)

pub fn notebook_for(stone: Stone) -> Notebook {
  @shelf.value.notebooks.get(stone.letters) else Notebook {}
}

fn change<R: Owned>(make_change: pure fn(edit Notebook, Stone) -> R) -> R {
  played = copy @relic.stone
  @shelf.change(
    it => make_change(edit it.notebooks.get_or_insert(played.letters, Notebook {}), played)
  )
}

// What the stonecutter said about a question's letters, if he has been asked.
pub fn recall(question: Question) -> Bool? { @notes.recall(@relic.stone, question.on(@letters)) }

pub fn ask(question: Question) {
  _ = change((notebook, stone) => notebook.ask(stone, question))
}

pub fn write(word: Str) { change((notebook, _) => notebook.pencil.write(word)) }

pub fn erase(word: Str) { change((notebook, _) => notebook.pencil.erase(word)) }

pub fn toggle_mark(at: Size) { change((notebook, _) => notebook.pencil.toggle_mark(at)) }

pub fn show_reading() {
  _ = change((notebook, stone) => notebook.show_reading(stone))
}

pub fn start_over() { change((notebook, _) => notebook = Notebook {}) }
