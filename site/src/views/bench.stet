// The stonecutter's bench, and what he says from behind it.
import icons { Icon }
import ../address
import ../drawing/stonecutter { Mood, Stonecutter }
import ../game
import ../rules/notebook { Stage }
import ../rules/selection { Selection }
import ./controls { Controls }
import ./reasoning { Reasoning }
import ./score { Laurels }

table Remark | mood: Mood | opening: Str      | rest: Str {
  greeting   | :waiting   | "Find the words." | "I'll say only if a stretch divides wholly into words."
  pencil     | :waiting   | ""                | "Scribble all you like. Pencil never changes my answers."
  listening  | :waiting   | ""                | "Those? Ask, if you want to know."
  expectant  | :waiting   | ""                | "No letters left over? Then show me how you read it."
  misread    | :refusing  | "No."             | "That isn't where the spaces go. Look again at your words."
  praise     | :pleased   | "Well read."      | "That is where the spaces go."
  yes        | :nodding   | "Yes."            | "That divides wholly into words I know."
  no         | :refusing  | "No."             | "However I cut that, something is left over."
}

table remark_at(stage: Stage) -> Remark {
  :ready   => :expectant
  :refused => :misread
  else     => :greeting
}

// His remark follows from the selection, so an answer is never shown beside other letters.
fn remark_on(selection: Selection) -> Remark {
  if game.is_solved { return :praise }
  if selection.is_penciling { return :pencil }
  question = selection.question() else return remark_at(game.stage)
  is_yes = game.recall(question) else return :listening
  if is_yes { :yes } else { :no }
}

pub view Bench(edit selection: Selection) {
  live remark = remark_on(@selection)

  <section class="bench" aria-label="The stonecutter's bench">
    <Stonecutter mood={@remark.mood}/>
    <div class="said">
      <p class="remark" role="status">
        if @remark.opening != "" {
          <strong class="is-{@remark.mood.name}">"{@remark.opening} "</strong>
        }
        {@remark.rest}
      </p>
      <Reasoning selection={@selection}/>
    </div>
    if game.is_solved { <Result/> } else { <Controls selection={edit @selection}/> }
  </section>
}

view Result() {
  <p class="result">
    <Laurels count={game.allowance.laurels(game.cost)}/>
    <small>"Read in {game.cost.with_noun("question", "questions")}."</small>
  </p>
  <a class="button primary next" href="?stone={address.next_number}">
    "Next stone"<Icon name={icons.arrow_right}/>
  </a>
}
