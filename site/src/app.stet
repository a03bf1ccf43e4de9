import ./stones/gallery
import ./views/inscription { Inscription }

view Page() {
  <main class="dark"><Inscription relic={gallery.relics[0]}/></main>
}
