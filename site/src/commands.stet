// What can be done with a selection.
import ./game
import ./rules/selection { Selection }

pub table Command | label: Str {
  ask             | "Ask him"
  splice          | "Splice"
  clear           | "Clear"
}

pub fn Command.applies_to(self, selection: Selection) -> Bool {
  match self {
    :ask => selection.question() is not none
    :splice | :clear => selection.held is not none or selection.stretch is not none
  }
}

// Carries out the command, and returns the selection that it leaves.
pub fn Command.run(self, take selection: Selection) -> Selection {
  match self {
    :ask => {
      question = selection.question() else return selection
      game.ask(question)
      Selection.asked(question)
    }
    :splice => {
      selection.toggle_splice()
      selection
    }
    :clear => Selection()
  }
}
