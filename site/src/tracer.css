/* app.css changes some of this in small windows. */
.lit { --thickness: 4px; fill: none; stroke-width: var(--thickness) }
.lit.held { --thickness: 8px }
.edging { stroke: #0d0b24; stroke-width: calc(var(--thickness) + 7px) }
.bead { stroke: #fff; stroke-width: 4 }

.tag, .string { stroke-width: 2 }
.tag rect { stroke: #0d0b24 }
.tag text { fill: #0d0b24; font: 700 14px var(--font-heading); text-anchor: middle }

.caption {
  margin: 0;
  padding: 5px 14px;
  border-radius: 1rem;
  background: rgb(20 19 47 / 0.88);
  font-size: 0.8rem;
  text-align: center;
}
