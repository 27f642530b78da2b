.shadow { fill: #40181a; opacity: 0.3 }
.limbs { fill: none; stroke: #46220f; stroke-width: 4.5 }
.head { fill: #46220f }
.clothes, .peg, .shuttle path { stroke: #1c1235; stroke-width: 1.8 }
.hem { fill: none; stroke: #1c1235; stroke-width: 2.2 }

.name {
  fill: #fff8e8;
  stroke: #3b1a1c;
  stroke-width: 4;
  paint-order: stroke;
  font: 700 17px var(--font-heading);
  text-anchor: middle;
}

.shuttle path { fill: #fff3d6 }
.shuttle rect { fill: #f2247f }
