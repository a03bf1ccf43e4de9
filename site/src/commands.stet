// What can be done with a selection.
import widgets/shortcuts
import ./game
import ./rules/selection { Selection }

pub table Command | label: Str      | shortcut: Str {
  ask             | "Ask him"       | "a"
  write           | "Write it down" | "w"
  splice          | "Splice"        | "s"
  pencil          | "Pencil"        | "p"
  clear           | "Clear"         | "escape"
}

pub const keyed: List<shortcuts.Command<Command>> =
  Command.all.map(id => shortcuts.Command { id, label: id.label, keys: id.shortcut })

pub fn Command.applies_to(self, selection: Selection) -> Bool {
  has_letters = selection.held() is not none or selection.stretch is not none
  match self {
    :ask => selection.question() is not none
    :write => new_word(selection) is not none
    :pencil => true
    :splice => has_letters
    :clear => has_letters or selection.is_penciling
  }
}

// This is none for a command that isn't a toggle.
pub fn Command.is_on(self, selection: Selection) -> Bool? {
  match self {
    :splice => selection.held() is not none
    :pencil => selection.is_penciling
    else => none
  }
}

// Carries out the command, and returns the selection that it leaves.
pub fn Command.run(self, take selection: Selection) -> Selection {
  match self {
    :ask => if selection.question() is some(question) {
      game.ask(question)
      return Selection.showing(question)
    }
    :write => if new_word(selection) is some(word) {
      game.write(word)
      return Selection()
    }
    :splice => selection.toggle_splice()
    :pencil => selection.toggle_pencil()
    :clear => return Selection()
  }

  selection
}

// A word is one unbroken stretch of the stone, so a splice can't be written down.
fn new_word(selection: Selection) -> Text? {
  word: Text = (try selection.stretch).on(game.letters)
  if selection.held() is none and not game.notes.pencil.has(word) { word } else { none }
}
