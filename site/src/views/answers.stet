// The questions that have been asked, newest first. Choosing one selects its letters again.
import ../game
import ../rules/notebook { Answer, shard_cost }
import ../rules/question { Question }

pub view Answers(on.choose: Question) {
  <section class="answers" aria-label="His answers">
    <header>
      <h2>"His answers"</h2><span id="cost">{game.cost.with_noun("question", "questions")}</span>
    </header>
    if game.cost == 0 and not game.is_solved {
      <p class="aside">"Nothing asked yet. A yes may mean one word, or several in a row."</p>
    }
    <ol>
      for answer in game.answers.reversed() key answer.letters {
        <li>
          <AnswerButton answer={answer} on.choose={on.choose(answer.question)}/>
          <Flag answer={answer}/>
        </li>
      }
    </ol>
    <OtherCosts/>
  </section>
}

// These count as questions too, so the total wouldn't add up without them.
view OtherCosts() {
  live shards = game.notes.shards.size
  live wrong = game.wrong_readings

  if @shards > 0 {
    <p class="aside spent">
      "{@shards * shard_cost} went on {@shards.with_noun("shard", "shards")}."
    </p>
  }
  if @wrong > 0 {
    <p class="aside spent">
      "{@wrong} went on {if @wrong == 1 { "a wrong reading" } else { "wrong readings" }}."
    </p>
  }
}

view AnswerButton(answer: Answer, on.choose) {
  <button class="plain answer" class.is-yes={answer.is_yes} on.click={on.choose()}>
    <span class="ancient">{with_seam(answer)}</span>
    <em>
      if answer.is_yes { " yes" } else { " no" }
    </em>
  </button>
}

// A yes that the list can't account for yet is usual, so its flag is the quieter one.
view Flag(answer: Answer) {
  if not game.is_solved and answer.conflicts_with(game.notes.pencil.words()) {
    <small class="flag" class.is-quiet={answer.is_yes}>
      if answer.is_yes { "not in your words yet" } else { "your words divide this" }
    </small>
  }
}

fn with_seam(answer: Answer) -> Text {
  if answer.question.second is none { return answer.letters }
  seam = answer.question.first.to - answer.question.first.from
  "{answer.letters[..seam]}+{answer.letters[seam..]}"
}
