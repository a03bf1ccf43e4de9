// The letters in front of the stonecutter, and the buttons for what to do with them.
import icons { Icon }
import ../commands { Command }
import ../game
import ../rules/reading { appearances }
import ../rules/selection { Selection }

pub view Controls(edit selection: Selection) {
  // He speaks of the selection while there is one, so it has to make way for his verdict.
  fn show_reading() {
    game.show_reading()
    @selection = Selection()
  }

  <Tray selection={@selection} on.show={show_reading()}/>
  <div class="commands">
    for command in Command.all {
      <CommandButton command={command} selection={edit @selection}/>
    }
  </div>
}

view Tray(selection: Selection, on.show) {
  <div class="tray">
    if selection.held() is some(held) {
      <span class="rubbing held ancient">{held.on(game.letters)}</span>
    }
    if selection.stretch is some(stretch) {
      <span class="rubbing ancient">{stretch.on(game.letters)}</span>
    }
    if game.stage == :ready and selection.held() is none {
      <button class="primary" on.click={on.show()}>
        <Icon name={icons.hammer}/>"Show him your reading"
      </button>
    } else {
      <small>{advice(selection)}</small>
    }
  </div>
}

fn advice(selection: Selection) -> Text {
  match (selection.held(), selection.stretch) {
    (none, none) if selection.is_penciling =>
      "Tap between two letters to make a mark, or to rub one out."
    (none, none) => "Drag across some letters, or tap the first and then the last."
    (some(_), none) => "Now select a second stretch to join to it."
    (some(_), some(_)) => "He reads a splice as one run of letters."
    (none, some(_)) if selection.is_open => "Tap another letter to end the stretch there."
    (none, some(stretch)) => match appearances(stretch.on(game.letters), game.letters).size {
      1 => "Appears only here."
      count => "Appears {count} times."
    }
  }
}

table icon_for(command: Command) -> icons.Drawing {
  :ask    => icons.message_circle
  :write  => icons.notebook_pen
  :splice => icons.link
  :pencil => icons.pencil
  :clear  => icons.x
}

view CommandButton(command: Command, edit selection: Selection) {
  <button
    class.primary={command == :ask}
    disabled={not command.applies_to(@selection)}
    aria-pressed={command.is_on(@selection)}
    on.click={@selection = command.run(@selection)}
  >
    <Icon name={icon_for(command)} class="wide-only"/>{command.label}
  </button>
}
