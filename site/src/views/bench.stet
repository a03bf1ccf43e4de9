// The stonecutter's bench: what he says, the letters in front of him, and what to do with them.
import icons { Icon }
import ../commands { Command }
import ../drawing/stonecutter { Mood, Stonecutter }
import ../game
import ../rules/reading { appearances }
import ../rules/selection { Selection }

table Remark | mood: Mood | opening: Str | rest: Str {
  greeting   | :waiting   | ""           | "Show me some letters, and I'll say whether they divide wholly into words."
  pencil     | :waiting   | ""           | "Scribble all you like. I pay no heed to pencil."
  listening  | :waiting   | ""           | "Those? Ask, if you want to know."
  yes        | :nodding   | "Yes."       | "That divides wholly into words I know."
  no         | :refusing  | "No."        | "However I cut that, something is left over."
}

// His remark follows from the selection, so an answer is never shown beside other letters.
fn remark_on(selection: Selection) -> Remark {
  if selection.is_penciling() { return :pencil }
  question = selection.question() else return :greeting
  is_yes = game.recall(question) else return :listening
  if is_yes { :yes } else { :no }
}

pub view Bench(edit selection: Selection) {
  live remark = remark_on(@selection)

  <section class="bench" aria-label="The stonecutter's bench">
    <Stonecutter mood={@remark.mood}/>
    <p class="remark" role="status">
      if @remark.opening != "" {
        <strong class="is-{@remark.mood.name}">"{@remark.opening} "</strong>
      }
      {@remark.rest}
    </p>
    <Tray selection={@selection}/>
    <div class="commands">
      for command in Command.all {
        <CommandButton command={command} selection={edit @selection}/>
      }
    </div>
  </section>
}

view Tray(selection: Selection) {
  <div class="tray">
    if selection.held is some(held) {
      <span class="rubbing held ancient">{held.on(game.letters)}</span>
    }
    if selection.stretch is some(stretch) {
      <span class="rubbing ancient">{stretch.on(game.letters)}</span>
    }
    <small>{advice(selection)}</small>
  </div>
}

fn advice(selection: Selection) -> Text {
  match (selection.held, selection.stretch) {
    (none, none) if selection.is_penciling() =>
      "Tap between two letters to make a mark, or to rub one out."
    (none, none) => "Drag across some letters, or tap the first and then the last."
    (some(_), none) => "Now select a second stretch to join to it."
    (some(_), some(_)) => "He reads a splice as one run of letters."
    (none, some(_)) if selection.is_open() => "Tap another letter to end the stretch there."
    (none, some(stretch)) => match appearances(stretch.on(game.letters), game.letters).size {
      1 => "Appears only here."
      count => "Appears {count} times."
    }
  }
}

table icon_for(command: Command) -> icons.Drawing {
  :ask    => icons.message_circle
  :write  => icons.notebook_pen
  :splice => icons.link
  :pencil => icons.pencil
  :clear  => icons.x
}

view CommandButton(command: Command, edit selection: Selection) {
  <button
    class.primary={command == :ask}
    disabled={not command.applies_to(@selection)}
    aria-pressed={command.is_on(@selection)}
    on.click={@selection = command.run(@selection)}
  >
    <Icon name={icon_for(command)} class="wide-only"/>{command.label}
  </button>
}
