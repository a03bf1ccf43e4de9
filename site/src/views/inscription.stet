// The stone, and the gestures and keys that select its letters.
import ../drawing/face { Face, gap_near, letter_near, spaces_after }
import ../drawing/poem { Poem }
import ../drawing/slab { Slab }
import ../game
import ../rules/selection { Selection }
import ./carving { Chalk, Letters, Meanings, PencilMarks, Wedges }
import ./still_stone { Prop, page_prop }

// A pointer that's down on the stone. If the browser takes it away to scroll, `before` comes back.
data Press { pointer: Int, start: Size, before: Selection, is_drag: Bool = false }

// Up to this width the rows are shorter, and the meanings under a read stone's words are larger.
const phone_width = 600

var is_narrow = Window.size().0 <= phone_width

task follow_window {
  loop {
    await Window.wait_for(["resize"])
    @is_narrow = Window.size().0 <= phone_width
  }
}

pub view Inscription(edit selection: Selection) {
  var press: Press? = none
  var cursor: Size = 0
  live prop = page_prop()
  live face = Face(game.letters.size, @is_narrow)
  live poem = game.solved_relic.map(relic => Poem(relic.verses, @face))
  live spots = @poem?.spots else @face.spots(spaces_after(game.spacing.pieces))

  fn letter_under(event: PointerEvent) -> Size {
    scale = @face.width() / event.width
    letter_near(@spots, event.x * scale, event.y * scale)
  }

  fn begin_press(event: PointerEvent) {
    if event.button != 0 or game.is_solved { return }
    @prop.set_to_window()
    start = letter_under(event)
    @cursor = start
    @press = Press { pointer: event.id, start, before: @press?.before else @selection }
    if not @selection.is_penciling { @selection.tap(start) }
  }

  fn drag(event: PointerEvent) {
    if @selection.is_penciling { return }
    begun = @press else return
    at = letter_under(event)
    if event.id != begun.pointer or (at == begun.start and not begun.is_drag) { return }
    @press = Press { ..begun, is_drag: true }
    @cursor = at
    @selection.sweep(begun.start, at)
  }

  fn release(event: PointerEvent) -> Press? {
    if @press?.pointer == event.id { @press.take() } else { none }
  }

  // A mark waits for the release, since the press may turn out to be a scroll.
  fn end_press(event: PointerEvent) {
    if release(event) is none or not @selection.is_penciling { return }
    scale = @face.width() / event.width
    if gap_near(@spots, event.x * scale, event.y * scale) is some(gap) { game.toggle_mark(gap) }
  }

  fn move_cursor(event: KeyEvent) {
    if game.is_solved or event.alt or event.meta { return }
    next = @cursor + (@face.step_for(event.key) else return)
    event.prevent_default()
    if not (0 <= next < game.letters.size) { return }
    if event.shift { @selection.extend(@cursor, next) }
    @cursor = next
  }

  fn tap_cursor() {
    if not @selection.is_penciling {
      @selection.tap(@cursor)
    } else if @cursor + 1 < game.letters.size {
      game.toggle_mark(@cursor + 1)
    }
  }

  <div
    class="stone rock-{game.look.rock.name}"
    class.solved={game.is_solved}
    class.is-narrow={@is_narrow}
    style.--columns={@face.columns}
    style.--aspect={@face.width() / @face.height()}
  >
    <Slab look={game.look} face={@face}/>
    <svg
      id="inscription"
      viewBox="0 0 {@face.width()} {@face.height()}"
      role="application"
      tabindex="0"
      aria-label="The inscription: {game.letters}"
      on.keydown={move_cursor(event)}
      on.keydown.space.prevent={tap_cursor()}
      on.pointerdown={begin_press(event)}
      on.pointermove={drag(event)}
      on.pointerup={end_press(event)}
      on.pointercancel={if release(event) is some(canceled) { @selection = canceled.before }}
    >
      if not game.is_solved { <Chalk spots={@spots} selection={@selection}/> }
      <Letters spots={@spots}/>
      if @poem is some(poem) {
        <Meanings labels={poem.labels}/>
      } else {
        <Wedges spots={@spots}/>
        <PencilMarks spots={@spots}/>
        <path class="cursor" d="M{@spots[@cursor].x - 14.0} {@spots[@cursor].y + 29.0}h28"/>
      }
    </svg>
    <span id="cursor" class="sr-only" aria-live="polite">
      "{Char(game.letters[@cursor])}, letter {@cursor + 1}"
    </span>
  </div>
  <Prop prop={@prop}/>
}
