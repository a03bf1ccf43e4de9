// The layers that are drawn over the bare stone.
import ../drawing/face { Spot, bands }
import ../drawing/glyph { Glyph }
import ../game
import ../rules/question { Stretch }
import ../rules/reading { appearances }
import ../rules/selection { Selection }

pub view Letters(spots: [Spot]) {
  <g class="letters">
    for at, spot in spots key at {
      <g class="letter" style.translate="{spot.x}px {spot.y}px">
        <Glyph letter={game.letters[at]}/>
      </g>
    }
  </g>
}

// The selection, and an outline wherever else its letters appear.
pub view Chalk(spots: [Spot], selection: Selection) {
  if selection.held is some(held) { <Highlight kind="held" spots={spots} stretch={held}/> }

  stretch = selection.stretch else return
  fragment = stretch.on(game.letters)

  for from in appearances(fragment, game.letters) if from != stretch.from {
    <Highlight kind="echo" spots={spots} stretch={Stretch { from, to: from + fragment.size }}/>
  }
  <Highlight kind="selected" spots={spots} stretch={stretch}/>
}

view Highlight(kind: Literal, spots: [Spot], stretch: Stretch) {
  <g class={kind}>
    for row, band in bands(spots, stretch) key row {
      <rect x={band.left + 1.0} y={band.y - 29.0} width={band.width - 2.0} height="58" rx="8"/>
    }
  </g>
}
