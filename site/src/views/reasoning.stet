// The notebook's line on the bench, which tells the player what they've settled already.
import ../game
import ../rules/findings { Objection }
import ../rules/selection { Selection }

data Line { before: Text, letters: Text = "", after: Text = "." }

fn line_for(selection: Selection) -> Line? {
  if game.is_solved { return none }
  forecast_for(selection) else warning_of(try game.objection)
}

fn forecast_for(selection: Selection) -> Line? {
  question = try selection.question()
  match try game.findings.forecast(question.on(game.letters)) {
    :yes(parts) => Line { before: "Must be yes: ", letters: parts.join(" · ") }
    :no(refused) => Line { before: "Must be no: he refused ", letters: refused }
  }
}

fn warning_of(objection: Objection) -> Line {
  reason = match objection {
    :conflict(answer) => Line {
      before: "he said {if answer.is_yes { "yes" } else { "no" }} to ",
      letters: answer.letters,
    }
    :left_out(shard) => Line { before: "it leaves out ", letters: shard }
    :used_once(word) => Line { before: "it uses ", letters: word, after: " only once." }
    :miscount(used) => Line { before: "he knows {game.vocabulary_size} words, not {used}" }
  }

  Line { ..reason, before: "Can't be right: {reason.before}" }
}

pub view Reasoning(selection: Selection) {
  // It's there even while it's empty, since a screen reader may miss a status that has just come.
  <p class="reasoning" role="status">
    if line_for(selection) is some(line) {
      {line.before}
      <span class="ancient" class.midway={line.after != "."}>{line.letters}</span>
      {line.after}
    }
  </p>
}
