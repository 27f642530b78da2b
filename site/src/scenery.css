.ripples { fill: none; stroke: #a5e6df; stroke-width: 1.6; stroke-dasharray: 14 31 4 22 26 40; opacity: 0.7 }
