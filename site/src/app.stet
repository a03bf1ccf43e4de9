import widgets/dialog
import widgets/toasts
import widgets/tooltips
import ./address
import ./rules/shelf { Shelf }
import ./views/help { Help }
import ./views/stone_links { StoneLinks }
import ./views/workshop { Workshop }

// A stone's notes are wiped only once the player has agreed to it.
claim before Shelf.start_over() { dialog.confirm returned true }

// Nothing wraps the workshop, so that it hears its shortcuts even when nothing has the focus.
view Page() {
  <header><h1>"Where the Spaces Go"</h1><StoneLinks/><Help/></header>
  <Workshop key={address.stone_number}/>
  <dialog.ConfirmDialog/>
  <toasts.ToastList/>
  <tooltips.Tooltips/>
}
