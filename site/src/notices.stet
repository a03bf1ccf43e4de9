// Messages that the page can take back once they're no longer true.
import widgets/toasts

// Shows the message, and waits until it's gone. If the caller is stopped first, as an action or the
// loser of a race can be, the message goes with it. A duration of 0s means no time limit.
//
// A plain toast can't be taken back, but one with a button goes when nothing is left waiting for
// the press. That's the only reason for the OK.
pub fn show_until_stopped(message: Str, kind: toasts.Kind = :info, duration: Duration = 0s) {
  _ = await toasts.show_with_button(message, "OK", kind: kind, duration: duration)
}
