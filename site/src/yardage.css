.yardage { display: block; max-width: 100%; height: auto }
.join { fill: none; stroke: #7dfff0; stroke-width: 10; stroke-dasharray: 20 }

/* The dashes alone would be lost on a pale ground. */
.edging { stroke: #0d0b24; stroke-width: 18 }
