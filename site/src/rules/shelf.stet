// What the browser keeps: a notebook for each stone that's been played.
import json { Json }
import ./notebook { Notebook }
import ./pencil { Pencil }
import ./question { Question }
import ./stone { Stone }

// The gallery's stones are numbered from 1, and the quarry's go on from there. The limit keeps a
// link to the next stone from overflowing.
pub type StoneNumber = Int where 1 <= it < Int.max_value()

pub type Move = ask(Question) | write(Text) | erase(Text) | toggle_mark(Size) | show_reading | dig

// Notebooks are filed under their stones' letters, so none can be opened beside the wrong stone.
pub type Shelf {
  notebooks: Map<Text, Notebook> = Map(),
  pub readonly last_played: StoneNumber = 1,
  pub readonly last_quarried: StoneNumber? = none,
}
  // Other files can't reach the notebooks, so these two methods are all that can change one.
  claim every method except [play, start_over] { identical(@notebooks, old @notebooks) }

pub Shelf is Json

pub fn Shelf.new() -> Shelf { Shelf {} }

pub fn Shelf.notebook_for(self, stone: Stone) -> Notebook {
  @notebooks.get(stone.letters) else Notebook {}
}

pub fn Shelf.keep_place(edit self, number: StoneNumber, is_quarried: Bool) {
  @last_played = number
  if is_quarried { @last_quarried = number }
}

// Makes a move, unless the stone has been read. If it's a dig that adds a word to the list, it
// returns that word.
pub fn Shelf.play(edit self, stone: Stone, move: Move) -> ignorable Text? {
  spec before = (old self).notebook_for(stone)
  claim @differs_only_at(stone, old self)
  claim keeps_notes(before, @notebook_for(stone), move)
  claim if before.has_real_shards(stone) { @notebook_for(stone).has_real_shards(stone) }
  claim if before.is_solved(stone) { @notebook_for(stone) == before }

  // A mark is free to make and to rub out, and changes nothing but the marks.
  claim if move is :toggle_mark(_) {
    after = @notebook_for(stone)
    after.spent(stone) == before.spent(stone) and identical(after, Notebook {
      ..before,
      pencil: Pencil { ..before.pencil, marks: after.pencil.marks },
    })
  }

  // A dig reports just what it added. If that's nothing, the page says that no word is missing.
  claim if move == :dig {
    listed = @notebook_for(stone).pencil.words()
    match result {
      some(word) => listed == before.pencil.words() + [word]
      none => listed == before.pencil.words()
        and (before.is_solved(stone) or every word: Text {
          if stone.knows(word) { listed.has(word) }
        })
    }
  }

  edit notes = @notebooks.get_or_insert(stone.letters, Notebook {})
  if notes.is_solved(stone) { return none }
  match move {
    :ask(question) => _ = notes.ask(stone, question)
    :write(word) => notes.pencil.write(word)
    :erase(word) => notes.pencil.erase(word)
    :toggle_mark(at) => notes.pencil.toggle_mark(at)
    :show_reading => _ = notes.show_reading(stone)
    :dig => {
      listed = copy notes.pencil
      if notes.dig(stone) is some(word) and not listed.has(word) { return word }
    }
  }

  none
}

pub fn Shelf.start_over(edit self, stone: Stone) {
  claim @differs_only_at(stone, old self)
  claim @notebook_for(stone) == Notebook {}

  @notebooks[stone.letters] = Notebook {}
}

// The notes on every other stone are as they were.
spec fn Shelf.differs_only_at(self, stone: Stone, before: Shelf) -> Bool {
  every letters: Text {
    letters == stone.letters or @notebooks.get(letters) == before.notebooks.get(letters)
  }
}

// Nothing is lost, apart from the one word or mark that the move rubs out.
spec fn keeps_notes(before: Notebook, after: Notebook, move: Move) -> Bool {
  (every question in before.questions { after.questions.has(question) })
    and (every reading in before.readings_shown { after.readings_shown.has(reading) })
    and (every shard in before.shards { after.shards.has(shard) })
    and (every word in before.pencil.words() {
      after.pencil.words().has(word) or move == :erase(word)
    })
    and every at in before.pencil.marks { after.pencil.marks.has(at) or move == :toggle_mark(at) }
}
