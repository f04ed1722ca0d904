.range-map {
  --land: light-dark(#faf5e6, #2b2c25);
  --sea: light-dark(#dcebec, #152426);
  margin: 0;
  overflow: hidden;
  border: 1px solid var(--border);
  border-radius: 0.5rem;
  background: var(--sea);
}

figcaption {
  margin: 0;
  padding: 0.45rem 0.7rem;
  background: var(--card);
  font-size: 0.75rem;
  color: var(--muted-foreground);
}

svg { display: block; width: 100%; height: auto; background: var(--sea) }
path { fill-rule: evenodd; stroke-linejoin: round }
.shore { stroke: light-dark(#c4dcdf, #1d3437); stroke-width: 34 }
.land { fill: var(--land); stroke: light-dark(#a39a80, #6b6a5b); stroke-width: 2 }
.range rect { fill: var(--candidate) }
.range path { stroke: var(--candidate); stroke-width: 2 }
.range .partly { fill: none; stroke-width: 6; stroke-dasharray: 14 12 }
.lit { fill: #ffd54a55; stroke: var(--foreground); stroke-width: 6 }

text { text-anchor: middle }

.area {
  fill: var(--foreground);
  font: 28px var(--font-heading);
  paint-order: stroke;
  stroke: var(--land);
  stroke-width: 6;
  stroke-linejoin: round;
}

.pin { --head: var(--card); --edge: var(--waiting); --ink: var(--waiting) }
.pin.named { --head: var(--candidate); --edge: var(--card); --ink: var(--card) }
.pin.needs-expert { --head: #f6c453; --edge: #5b3a00; --ink: #3d2700 }
.pin circle { fill: var(--head); stroke: var(--edge); stroke-width: 4; transition: fill 0.4s }
.pin text { fill: var(--ink); font-size: 27px; font-weight: 700; dominant-baseline: central }
.pin line { stroke: var(--foreground); stroke-width: 3; stroke-dasharray: 6 8 }
