.beetle { flex: none; width: var(--beetle-size, 2rem); height: auto }
.fore { fill: light-dark(hsl(var(--hue) 42% 21%), hsl(var(--hue) 40% 40%)) }
.wing { fill: hsl(var(--hue) 58% 38%); stroke: hsl(var(--hue) 45% 15%) }
.wing.lit { fill: hsl(var(--hue) 58% 46%) }
.pattern { fill: hsl(var(--hue) 45% 10% / 70%) }

.limbs {
  fill: none;
  stroke: light-dark(hsl(var(--hue) 25% 20%), hsl(var(--hue) 25% 60%));
  stroke-width: 2.4;
  stroke-linecap: round;
  stroke-linejoin: round;
}
