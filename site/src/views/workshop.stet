// Everything for one stone: the stone itself, the bench below it and the notebook beside it.
import widgets/shortcuts
import ../address
import ../commands
import ../game
import ../rules/selection { Selection }
import ./answers { Answers }
import ./bench { Bench }
import ./inscription { Inscription }
import ./score { Score }
import ./translation { Translation }
import ./word_list { WordList }

// Shortcuts aren't heard in the top bar, so its controls pass the focus on. It goes to the title,
// since focusing a tall stone would scroll the page.
pub fn focus_workshop() { Window.focus("stone-title") }

pub view Workshop() {
  var selection = Selection()
  var listener = shortcuts.Listener()

  fn run_shortcut(event: KeyEvent) {
    if game.is_solved { return }
    enabled = commands.keyed.filter(it => it.id.applies_to(@selection))
    command = @listener.press(event, enabled) else return
    @selection = command.run(@selection)
  }

  <main on.keydown={run_shortcut(event)}>
    <div class="floor">
      <hgroup>
        <h2 id="stone-title" tabindex="-1">{game.title}</h2>
        <p>
          "{game.caption} "
          if address.is_in_quarry { <a href="?stone={address.next_number}">"Try another"</a> }
        </p>
      </hgroup>
      <Inscription selection={edit @selection}/>
      <Bench selection={edit @selection}/>
    </div>
    <aside class="notebook light" aria-label="Your notebook">
      if game.solved_relic is some(relic) {
        <Translation relic={relic}/>
      } else {
        <WordList on.choose={@selection.choose(value)}/>
      }
      <Answers on.choose={@selection.choose(value)}/>
      <Score/>
    </aside>
  </main>
}
