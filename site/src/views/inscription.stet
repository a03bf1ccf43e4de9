// The stone, and the gestures that select its letters.
import ../drawing/face { Face, gap_near, letter_near, spaces_after }
import ../drawing/poem { Poem }
import ../drawing/slab { Slab }
import ../game
import ../rules/selection { Selection }
import ./carving { Chalk, Letters, Meanings, PencilMarks, Wedges }

// A pointer that's down on the stone. If the browser takes it away to scroll, `before` comes back.
data Press { pointer: Int, start: Size, before: Selection, is_drag: Bool = false }

pub view Inscription(edit selection: Selection) {
  var press: Press? = none
  live face = Face(game.letters.size, false)
  live poem = Poem(game.relic.verses, @face)
  live spots = if game.is_solved { @poem.spots } else { @face.spots(spaces_after(game.pieces)) }

  fn letter_under(event: PointerEvent) -> Size {
    scale = @face.width() / event.width
    letter_near(@spots, event.x * scale, event.y * scale)
  }

  fn begin_press(event: PointerEvent) {
    if event.button != 0 or game.is_solved { return }
    start = letter_under(event)
    @press = Press { pointer: event.id, start, before: @press?.before else @selection }
    if not @selection.is_penciling() { @selection.tap(start) }
  }

  fn drag(event: PointerEvent) {
    if @selection.is_penciling() { return }
    held = @press else return
    at = letter_under(event)
    if event.id != held.pointer or (at == held.start and not held.is_drag) { return }
    @press = Press { ..held, is_drag: true }
    @selection.sweep(held.start, at)
  }

  // A mark waits for the release, since the press may turn out to be a scroll.
  fn end_press(event: PointerEvent) {
    if @press.take() is none or not @selection.is_penciling() { return }
    scale = @face.width() / event.width
    if gap_near(@spots, event.x * scale, event.y * scale) is some(gap) { game.toggle_mark(gap) }
  }

  <div
    class="stone rock-{game.relic.look.rock.name}"
    class.solved={game.is_solved}
    style.--columns={@face.columns}
    style.--aspect={@face.width() / @face.height()}
  >
    <Slab look={game.relic.look} face={@face}/>
    <svg
      id="inscription"
      viewBox="0 0 {@face.width()} {@face.height()}"
      role="img"
      aria-label={game.letters}
      on.pointerdown={begin_press(event)}
      on.pointermove={drag(event)}
      on.pointerup={end_press(event)}
      on.pointercancel={if @press.take() is some(canceled) { @selection = canceled.before }}
    >
      if not game.is_solved { <Chalk spots={@spots} selection={@selection}/> }
      <Letters spots={@spots}/>
      if game.is_solved {
        <Meanings labels={@poem.labels}/>
      } else {
        <Wedges spots={@spots}/>
        <PencilMarks spots={@spots}/>
      }
    </svg>
  </div>
}
