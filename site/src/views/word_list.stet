import icons { Icon }
import ../address
import ../drawing/pigments { pigment_color }
import ../game
import ../notices
import ../rules/evidence { note_for, uses_of }
import ../rules/notebook { shard_cost }
import ../rules/pencil { Entry }
import ../rules/question { Question, Stretch }
import ../rules/reading { appearances }

pub view WordList(on.choose: Question) {
  live entries = game.notes.pencil.entries

  <section id="words" tabindex="-1" aria-label="Your words">
    <header>
      <h2>"Your words"</h2>
      <span id="word-count">"{@entries.size} listed · he knows {game.vocabulary_size}"</span>
    </header>
    if @entries.is_empty() {
      <p class="aside">
        "Every word is on the stone at least twice, so look for letters that repeat. Write down a guess, and spaces will open around it."
      </p>
    }
    <ul>
      for entry in @entries { <WordRow entry={entry} on.choose={on.choose(value)}/> }
    </ul>
    if game.are_marks_set_aside {
      <p class="aside">
        "Your words cover the stone only by crossing a mark, so your marks are set aside."
      </p>
    } else if not @entries.is_empty() and game.stage is :loose(count) {
      <p id="loose" class="aside">
        "{count.with_noun("letter is", "letters are")} not yet in a word."
      </p>
    }
    <div class="hint">
      // A double click mustn't buy two hints.
      <button class="small" on.click={if event.click_count < 2 { dig() }}>
        <Icon name={icons.shovel}/>"Dig for a shard"
      </button>
      <p class="aside">"One real word, for {shard_cost} questions."</p>
    </div>
  </section>
}

fn dig() {
  if not game.dig() { say_none_is_missing() }
}

action say_none_is_missing() {
  restart if running

  message = "You have every real word already. Erase any that don't belong."
  await race(
    () => await notices.show_until_stopped(message, duration: 5s),
    () => await wait_to_leave_or_erase(),
  )
}

// Any word counts, since a message that outlasted only the false ones would give them away.
fn wait_to_leave_or_erase() {
  number = copy address.stone_number
  loop {
    listed = game.notes.pencil.words()
    await until address.stone_number != number or game.notes.pencil.words() != listed
    if address.stone_number != number or listed.any(word => not game.notes.pencil.has(word)) {
      return
    }
  }
}

view WordRow(entry: Entry, on.choose: Question) {
  live found = game.evidence_on(entry.word)

  fn choose() {
    from = appearances(entry.word, game.letters).first() else return
    on.choose(Question { first: Stretch { from, to: from + entry.word.size } })
  }

  <li>
    <button class="plain word" aria-label="Select {entry.word}" on.click={choose()}>
      <span class="ancient" style.color={pigment_color(entry.pigment)}>{entry.word}</span>
    </button>
    <span class="uses">" ×{uses_of(entry.word, game.pieces)} "</span>
    <em class.against={@found.is_against()}>
      {note_for(@found)}
      if @found is :ruled_out(refused) { <span class="ancient">{refused}</span> }
    </em>
    <button
      class="ghost icon small"
      aria-label="Erase {entry.word}"
      on.click={game.erase(entry.word)}
    >
      <Icon name={icons.eraser}/>
    </button>
  </li>
}
