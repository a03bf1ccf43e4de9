import widgets/dialog
import widgets/toasts
import widgets/tooltips
import ./game
import ./views/stone_links { StoneLinks }
import ./views/workshop { Workshop }

view Page() {
  <div class="page dark">
    <header><h1>"Where the Spaces Go"</h1><StoneLinks/></header>
    <Workshop key={game.number}/>
    <dialog.ConfirmDialog/>
    <toasts.ToastList/>
    <tooltips.Tooltips/>
  </div>
}
