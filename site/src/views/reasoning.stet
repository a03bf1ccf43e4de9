// The notebook's line on the bench, which tells the player what they've settled already.
import ../game
import ../rules/selection { Selection }

data Line { before: Text, letters: Text, after: Text = "." }

fn line_for(selection: Selection) -> Line? {
  if game.is_solved { return none }
  question = try selection.question()
  match try game.findings.forecast(question.on(game.letters)) {
    :yes(parts) => Line { before: "Must be yes: ", letters: parts.join(" · ") }
    :no(refused) => Line { before: "Must be no: he refused ", letters: refused }
  }
}

pub view Reasoning(selection: Selection) {
  // It's there even while it's empty, since a screen reader may miss a status that has just come.
  <p class="reasoning" role="status">
    if line_for(selection) is some(line) {
      {line.before}<span class="ancient">{line.letters}</span>{line.after}
    }
  </p>
}
