import icons { Icon }
import ../digging
import ../drawing/pigments { pigment_color }
import ../game
import ../rules/evidence { note_for }
import ../rules/notebook { shard_cost }
import ../rules/pencil { Entry }
import ../rules/question { Question, Stretch }
import ../rules/reading { appearances }

pub view WordList(on.choose: Question) {
  live entries = game.notes.pencil.entries

  <section id="words" tabindex="-1" aria-label="Your words">
    <header>
      <h2>"Your words"</h2>
      <span id="word-count">"{@entries.size} listed · he knows {game.vocabulary_size}"</span>
    </header>
    if @entries.is_empty() {
      <p class="aside">
        "Every word is on the stone at least twice, so look for letters that repeat. Write down a guess, and spaces will open around it."
      </p>
    }
    <ul>
      for entry in @entries { <WordRow entry={entry} on.choose={on.choose(value)}/> }
    </ul>
    if game.spacing.are_marks_set_aside {
      <p class="aside">
        "Your words cover the stone only by crossing a mark, so your marks are set aside."
      </p>
    } else if not @entries.is_empty() and game.stage is :loose(count) {
      <p id="loose" class="aside">
        "{count.with_noun("letter is", "letters are")} not yet in a word."
      </p>
    }
    <div class="hint">
      // A double click mustn't buy two hints.
      <button class="small" on.click={if event.click_count < 2 { digging.dig() }}>
        <Icon name={icons.shovel}/>"Dig for a shard"
      </button>
      <p class="aside">"One real word, for {shard_cost} questions."</p>
    </div>
  </section>
}

view WordRow(entry: Entry, on.choose: Question) {
  live found = game.evidence_on(entry.word)

  fn choose() {
    from = appearances(entry.word, game.letters).first() else return
    on.choose(Question { first: Stretch { from, to: from + entry.word.size } })
  }

  <li>
    <button class="plain word" aria-label="Select {entry.word}" on.click={choose()}>
      <span class="ancient" style.color={pigment_color(entry.pigment)}>{entry.word}</span>
    </button>
    <span class="uses">" ×{game.spacing.uses_of(entry.word)} "</span>
    <em class.against={@found.is_against()}>
      {note_for(@found)}
      if @found is :ruled_out(refused) { <span class="ancient">{refused}</span> }
    </em>
    <button
      class="ghost icon small"
      aria-label="Erase {entry.word}"
      on.click={game.erase(entry.word)}
    >
      <Icon name={icons.eraser}/>
    </button>
  </li>
}
