.laurels { display: inline-flex; flex: none; color: #8d817180 }
.laurels span { display: flex }
.earned { color: light-dark(#3f7a26, #a6dd8e) }
.earned :global(svg) { fill: #6fae4e66 }

footer { display: flex; align-items: center; gap: 0.7rem; margin-top: auto; font-size: 1.3rem }
#allowance { margin: 0 }
