.selected { fill: #fffdf4d0; stroke: #4a2f14; stroke-width: 2 }
.held { fill: #b5dcf7d0; stroke: #1d4f78; stroke-width: 2 }
.echo { fill: #fffdf459; stroke: #4a2f14b0; stroke-width: 1.5; stroke-dasharray: 5 5 }
