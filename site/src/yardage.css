.yardage { display: block; max-width: 100%; height: auto }
.join { fill: none; stroke: #7dfff0; stroke-width: calc(10px * var(--scale)); stroke-dasharray: calc(20px * var(--scale)) }

/* The dashes alone would be lost on a pale ground. */
.edging { stroke: #0d0b24; stroke-width: calc(18px * var(--scale)) }
