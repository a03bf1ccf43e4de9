import ./rules/selection { Selection }
import ./views/inscription { Inscription }

view Page() {
  var selection = Selection()

  <main class="dark"><Inscription selection={edit @selection}/></main>
}
