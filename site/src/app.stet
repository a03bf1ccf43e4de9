import widgets/dialog
import widgets/tooltips
import ./views/workshop { Workshop }

view Page() {
  <div class="page dark">
    <header><h1>"Where the Spaces Go"</h1></header>
    <Workshop/>
    <dialog.ConfirmDialog/>
    <tooltips.Tooltips/>
  </div>
}
