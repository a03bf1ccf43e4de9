svg {
  grid-area: portrait;
  width: 100%;
  border-radius: 50%;
  background: radial-gradient(circle at 35% 25%, #6b5238, #33271c);
}

.skin { fill: #d29c70 }
.shaded { fill: #bb7f55 }
.line { fill: none; stroke-width: 1.5; stroke-linecap: round }
.eyes, .brow, .mouth { transform-box: fill-box; transform-origin: center; transition: 0.25s }
.eyes { stroke: #2a1a10; stroke-width: 4.5 }
.brow { stroke: #f3eee4; stroke-width: 5 }
.mouth { fill: #5a2a20; scale: 0.8 0.3 }

.mood-nodding .head { animation: nod 0.4s 2 }
.mood-nodding .brow, .mood-pleased .brow { translate: 0 -2px }
.mood-nodding .mouth, .mood-pleased .mouth { scale: 1 }
.mood-refusing .head, .mood-refusing .features { animation: shake 0.36s 2 }
.mood-refusing .left { rotate: 20deg; translate: 1px 2px }
.mood-refusing .right { rotate: -20deg; translate: -1px 2px }

@keyframes nod {
  50% { translate: 0 6px }
}

@keyframes shake {
  25% { translate: -2.5px }
  75% { translate: 2.5px }
}
