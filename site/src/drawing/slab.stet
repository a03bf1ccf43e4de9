// The bare stone. It's a drawing of its own, so that its grain isn't worked out again whenever a
// letter moves.
import icons { Icon }
import ../stones/relic { Emblem, Look, Shape }
import ./face { Face }

pub table emblem_icon(emblem: Emblem) -> icons.Drawing {
  :door    => icons.door_open
  :drops   => icons.droplets
  :paw     => icons.paw_print
  :flea    => icons.bug
  :ship    => icons.sailboat
  :sun     => icons.sun
  :crown   => icons.crown
  :pickaxe => icons.pickaxe
}

// The top edge, from left to right.
fn top_edge(shape: Shape, width: F64) -> Text {
  middle = width / 2.0
  match shape {
    :slab => "M4 40 9 24 26 18 {middle - 130.0} 15l9 7 14-6L{width - 44.0} 17l14 12 22 7 4 16"
    :arch => "M4 98Q6 76 30 66Q{middle} -58 {width - 30.0} 66q24 10 26 32"
    :gable => "M4 92 2 62 30 70 {middle} 2 {width - 30.0} 70l28-8-2 30"
    :broken => "M5 96 34 70 48 38 118 30 140 44 {middle - 70.0} 12l120 4 34 16 40-10L{width - 96.0} 40l28 34 44 8 20 22"
  }
}

// Below its top edge, every stone has the same few chips.
fn outline(shape: Shape, face: Face) -> Text {
  (right, bottom) = (face.width() - 4.0, face.height() - 6.0)
  top_edge(shape, face.width())
    + "L{right} {bottom * 0.55}l-7 9 8 13L{right} {bottom - 20.0}l-8 15-18 5"
    + "L{right * 0.4} {bottom}l-12-7-19 7L38 {bottom - 1.0}l-13-12-19-8L3 {bottom * 0.7}l6-8-6-12Z"
}

pub view Slab(look: Look, face: Face) {
  live edge = outline(look.shape, face)

  <svg viewBox="0 0 {face.width()} {face.height()}" aria-hidden="true">
    <Weathering/>
    <path class="rock" d={@edge} filter="url(#weathering)"/>
    <path d={@edge} fill="url(#lamplight)"/>
    <path
      class="crack"
      d="M{face.width() - 11.0} {face.height() * 0.55 + 6.0}l-17-5-9 9-15 2-8 12m23-14-3 15"
    />
    <path class="crack" d="M{face.width() * 0.4 - 14.0} {face.height() - 13.0}l5-11-8-9 3-8"/>
    <g class="emblem" transform="translate({face.width() / 2.0} 66)">
      <path d="M-112 4H-42M42 4H112M-126 4h1M126 4h-1"/>
      <Icon name={emblem_icon(look.emblem)} x="-23" y="-23" width="46" height="46"/>
    </g>
  </svg>
}

// The filter lights the stone as a height map, which has a rounded edge and a pitted face.
view Weathering() {
  <defs>
    <filter id="weathering" color-interpolation-filters="sRGB">
      <feTurbulence
        type="fractalNoise"
        baseFrequency="0.018 0.03"
        numOctaves="6"
        seed="7"
        result="pits"
      />
      <feGaussianBlur in="SourceAlpha" stdDeviation="4" result="bevel"/>
      <feComposite in="bevel" in2="pits" operator="arithmetic" k2="0.8" k3="0.2"/>
      <feDiffuseLighting surfaceScale="9" diffuseConstant="1.16">
        <feDistantLight azimuth="235" elevation="56"/>
      </feDiffuseLighting>
      <feComposite in2="SourceGraphic" operator="arithmetic" k1="1.04"/>
    </filter>
    <radialGradient id="lamplight" cx="0.3" cy="0.1" r="1.1">
      <stop offset="0" stop-color="#fff6df" stop-opacity="0.3"/>
      <stop offset="0.55" stop-color="#b09878" stop-opacity="0.04"/>
      <stop offset="1" stop-color="#1c1008" stop-opacity="0.26"/>
    </radialGradient>
  </defs>
}
