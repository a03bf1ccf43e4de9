// Keeps the shelf in the browser. Every move is saved, or a notice says that it isn't.
import json
import storage
import ./notices
import ./rules/shelf { Shelf }

const shelf_key = "shelf"

// The slot's own notice doesn't come back once it's been dismissed.
live slot = storage.slot(shelf_key, Shelf(), shows_notice: false)
live other_tabs = storage.watch(shelf_key, on.outside_change: give_way_if_overtaken())

// The saved text that any unsaved moves were made on top of.
var moves_made_on: Text? = none

// The notes as this tab has them, with any moves that couldn't be saved.
pub live shelf = @slot.value

// The change is made to the newest saved notes. If it can be saved, so are the earlier ones.
pub fn change<R: Owned>(make_change: pure fn(edit Shelf) -> R) -> R {
  give_way_if_overtaken()
  outcome = @slot.change(it => make_change(edit it))
  if @slot.has_failed { warn_of_unsaved_move() } else { warn_of_unsaved_move.stop() }
  outcome
}

// This is the one place where a tab gives up moves. It does so when it couldn't save them, and
// another tab has saved since. The slot would then neither take that tab's notes nor save over
// them, so this takes them by hand. The player has had the notice already.
//
// It runs when another tab is heard, and before each move, since a frozen tab hears nothing.
fn give_way_if_overtaken() {
  stored = Storage.get(:local, shelf_key)
  is_overtaken = @slot.has_failed and stored != @moves_made_on
  if is_overtaken {
    @slot.set(json.try_decode<Shelf>(stored else "") else Shelf())
  }

  @moves_made_on = stored
}

action warn_of_unsaved_move() {
  skip if running

  await notices.show_until_stopped("Your changes couldn't be saved on this device.", kind: :error)
}
