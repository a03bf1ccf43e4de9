pub type Mood = waiting | nodding | refusing | pleased

pub view Stonecutter(mood: Mood) {
  <svg
    class="mood-{mood.name}"
    viewBox="0 0 140 140"
    role="img"
    aria-label="The stonecutter, {mood.name}"
  >
    <Shoulders/>
    <g class="head">
      <path class="skin shaded" d="M44 54a7 8 0 1 0 0 16h52a7 8 0 1 0 0-16z"/>
      <path class="skin" d="M44 44h52v28a26 26 0 0 1-52 0z"/>
      <path fill="#9c4630" d="M42 45C42 24 56 12 76 11c14 6 22 18 22 34z"/>
      <path fill="#7c3322" d="M40 41q30-9 60 0v8q-30-8-60 0z"/>
      <path fill="#d9d2c5" d="M43 63q5 14 15 13h24q10 1 15-13c6 26-8 44-27 51-19-7-33-25-27-51z"/>
      <path class="line" stroke="#b5ac9c" d="M56 93q2 7 6 11M70 96v11M84 93q-2 7-6 11"/>
      <Features/>
    </g>
  </svg>
}

view Shoulders() {
  <path fill="#6f7f82" d="M12 140q2-34 40-42h36q38 8 40 42z"/>
  <path fill="#6b4628" d="M40 102l8-3 5 21h34l5-21 8 3-3 38H43z"/>
  <g transform="rotate(14 112 110)">
    <rect fill="#b98b55" x="108" y="92" width="7" height="52" rx="3"/>
    <rect fill="#8a6036" x="97" y="76" width="29" height="20" rx="5"/>
    <rect class="skin" x="102" y="108" width="19" height="17" rx="7"/>
  </g>
}

view Features() {
  <g class="features">
    <path class="line eyes" d="M58 61v2M82 61v2"/>
    <path class="line brow left" d="M51 55l12-1"/>
    <path class="line brow right" d="M77 54l12 1"/>
    <path class="mouth" d="M62 85h16q-1 8-8 8t-8-8z"/>
    <path fill="#f3eee4" d="M70 76q-14-3-20 11 13 2 20-5 7 7 20 5-6-14-20-11z"/>
    <path class="skin shaded" d="M67 60h6l4 14q-7 7-14 0z"/>
  </g>
}
