// Digging for a shard, and the message that a dig gives when it has no word to add.
import ./address
import ./game
import ./notices

pub fn dig() {
  if game.dig() is none { say_none_is_missing() }
}

// It goes after five seconds, or as soon as it may no longer be true.
action say_none_is_missing() {
  restart if running

  message = "You have every real word already. Erase any that don't belong."
  await race(
    () => await notices.show_until_stopped(message, duration: 5s),
    () => await wait_to_leave_or_erase(),
  )
}

// Any word counts, even one that's written later, since a message that outlasted only the false
// ones would give them away.
fn wait_to_leave_or_erase() {
  dug_at = copy address.stone_number
  loop {
    listed = game.notes.pencil.words()
    await until address.stone_number != dug_at or game.notes.pencil.words() != listed
    if address.stone_number != dug_at { return }
    if listed.any(word => not game.notes.pencil.has(word)) { return }
  }
}
