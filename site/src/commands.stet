// What can be done with a selection.
import ./game
import ./rules/selection { Selection }

pub table Command | label: Str {
  ask             | "Ask him"
  write           | "Write it down"
  splice          | "Splice"
  clear           | "Clear"
}

pub fn Command.applies_to(self, selection: Selection) -> Bool {
  match self {
    :ask => selection.question() is not none
    :write => new_word(selection) is not none
    :splice | :clear => selection.held is not none or selection.stretch is not none
  }
}

// Carries out the command, and returns the selection that it leaves.
pub fn Command.run(self, take selection: Selection) -> Selection {
  match self {
    :ask => {
      question = selection.question() else return selection
      game.ask(question)
      Selection.asked(question)
    }
    :write => {
      word = new_word(selection) else return selection
      game.write(word)
      Selection()
    }
    :splice => {
      selection.toggle_splice()
      selection
    }
    :clear => Selection()
  }
}

// A word is one unbroken stretch of the stone, so a splice can't be written down.
fn new_word(selection: Selection) -> Text? {
  word: Text = (try selection.stretch).on(game.letters)
  if selection.held is none and not game.notes.pencil.has(word) { word } else { none }
}
