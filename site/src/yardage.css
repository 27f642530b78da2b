.yardage { display: block; max-width: 100%; height: auto }
.join { fill: none; stroke: #7dfff0; stroke-width: 10; stroke-dasharray: 20 }
