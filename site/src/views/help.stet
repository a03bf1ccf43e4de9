import icons { Icon }
import widgets/dialog
import widgets/shortcuts
import ../commands
import ./workshop { focus_workshop }

pub view Help() {
  var is_open = false

  fn close() {
    @is_open = false
    focus_workshop()
  }

  <button class="ghost opener" aria-label="How to play" on.click={@is_open = true}>
    <Icon name={icons.book_open}/><span class="wide-only">"How to play"</span>
  </button>
  if @is_open {
    <dialog.Dialog class="help" aria-label="The rules" on.close={close()}>
      <h2 tabindex="-1" autofocus>"How to play"</h2>
      <Rules/>
      <Keys/>
      <button class="primary" on.click={close()}>"Back to the stone"</button>
    </dialog.Dialog>
  }
}

view Rules() {
  <p>
    "Each stone is carved in a lost language, "
    <span class="ancient">"withoutanyspaces"</span>
    ". Find its words, and you'll learn what it says."
  </p>
  <ol>
    <li><b>"Select a stretch."</b>" It may run on to the next line. Its repeats are outlined."</li>
    <li>
      <b>"Ask him."</b>
      " He says yes if it can be divided wholly into words that he knows, whether that's one word or ten."
    </li>
    <li>
      <b>"Write down"</b>
      " the words that you believe in. They take every place that they fit, right or wrong, until other words crowd them out. A pencil mark says where a space goes, so no word is laid across one. But if your words can cover the stone only by crossing a mark, all your marks are set aside, whether the words are right or wrong. When your words cover the stone, show him your reading. A wrong one costs a question."
    </li>
  </ol>
  <h3>"What you can count on"</h3>
  <ul>
    <li>"The whole inscription divides in just one way."</li>
    <li>"Every word is on the stone at least twice, as a word of its own."</li>
    <li>"Some short word also hides inside a longer one, as ANT does in PLANT."</li>
    <li>"Nothing that you write or pencil ever changes his answers."</li>
  </ul>
  <h3>"Your notebook reasons, for free"</h3>
  <p>
    "From his answers and your shards, it tells you when a selection must be yes or no, when a word is ruled out or is more than one, and when a reading can't be right. It also flags answers that don't fit your words. It's never wrong, but it doesn't see everything: a reading with no warning may still be wrong."
  </p>
  <h3>"Why splice?"</h3>
  <p>
    "A splice joins any two stretches, so it can try two guesses for the price of one. Or swap a stretch's halves: if he takes BEDROCK but not ROCK+BED, those aren't two words."
  </p>
}

view Keys() {
  <details>
    <summary>"Playing by keyboard"</summary>
    <p>
      "Tab to the stone, and move with the arrow keys. Hold Shift to select, or press Space at each end. With the pencil, Space marks the gap after a letter."
    </p>
    <shortcuts.Sheet commands={commands.keyed}/>
  </details>
}
