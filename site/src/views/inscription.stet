// The stone with its letters.
import ../drawing/face { Face }
import ../drawing/glyph { Glyph }
import ../drawing/slab { Slab }
import ../stones/relic { Relic }

pub view Inscription(relic: Relic) {
  live letters = relic.stone.letters
  live face = Face(@letters.size, false)
  live spots = @face.spots(List.filled(@letters.size, false))

  <div class="stone rock-{relic.look.rock.name}" style.--aspect={@face.width() / @face.height()}>
    <Slab look={relic.look} face={@face}/>
    <svg
      id="inscription"
      viewBox="0 0 {@face.width()} {@face.height()}"
      role="img"
      aria-label={@letters}
    >
      for at, spot in @spots key at {
        <g class="letter" style.translate="{spot.x}px {spot.y}px"><Glyph letter={@letters[at]}/></g>
      }
    </svg>
  </div>
}
