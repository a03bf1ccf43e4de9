// The layers that are drawn over the bare stone.
import ../drawing/face { Spot, bands, gap_before, spaces_after }
import ../drawing/glyph { Glyph }
import ../drawing/pigments { pigment_color }
import ../drawing/poem { Label }
import ../game
import ../rules/question { Stretch }
import ../rules/reading { appearances }
import ../rules/selection { Selection }

// A read stone goes by its poem, since an older save may have won with a mark inside a word.
live laid: List<Text> = match game.solved_relic {
  some(relic) => relic.words()
  none => game.spacing.reading()
}

// For each letter, the color of the listed word that covers it.
live paints: List<Literal?> = @laid.flat_map(text => {
  List.filled(text.size, game.notes.pencil.pigment_of(text).map(pigment_color))
})

pub view Letters(spots: [Spot]) {
  <g class="letters" class.solved={game.is_solved}>
    for at, spot in spots key at {
      <g
        class="letter"
        style.translate="{spot.x}px {spot.y}px"
        style.scale={spot.scale}
        style.--paint={@paints[at]}
        style.--at={at}
      >
        <Glyph letter={game.letters[at]}/>
      </g>
    }
  </g>
}

// A wedge is driven into each space, which also shows one that falls at the end of a row.
pub view Wedges(spots: [Spot]) {
  for at, has_space in spaces_after(game.spacing.pieces) key at {
    if not has_space { continue }
    gap = gap_before(spots, at + 1)
    <g class="wedge" style.translate="{gap.x}px {gap.y}px" style.--at={at}>
      <path d="M-4-4H4L0 5Z"/>
    </g>
  }
}

pub view PencilMarks(spots: [Spot]) {
  for at in 1..spots.size if game.notes.pencil.marks.has(at) {
    gap = gap_before(spots, at)
    <path
      class="mark"
      style.translate="{gap.x}px {gap.y}px"
      style.--at={at}
      d="M2-28Q-1 0-1 28M0 24 1-24"
    />
  }
}

pub view Meanings(labels: [Label]) {
  for index, label in labels key index {
    <text class="meaning" x={label.x} y={label.y} dy="0.95em">{label.meaning}</text>
  }
}

// The selection, and an outline wherever else its letters appear.
pub view Chalk(spots: [Spot], selection: Selection) {
  if selection.held() is some(held) { <Highlight kind="held" spots={spots} stretch={held}/> }

  stretch = selection.stretch else return
  fragment = stretch.on(game.letters)

  for from in appearances(fragment, game.letters) if from != stretch.from {
    <Highlight kind="echo" spots={spots} stretch={Stretch { from, to: from + fragment.size }}/>
  }
  <Highlight kind="selected" spots={spots} stretch={stretch}/>
}

view Highlight(kind: Literal, spots: [Spot], stretch: Stretch) {
  <g class={kind}>
    for row, band in bands(spots, stretch) key row {
      <rect x={band.left + 1.0} y={band.y - 29.0} width={band.width - 2.0} height="58" rx="8"/>
    }
  </g>
}
