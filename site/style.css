@import "stet/look";

@palette { color: #23604a; gray: warm }

/* This has what several screens share. Each view's own styles are beside it, in src/views. */
:root {
  --font-heading: "Iowan Old Style", "Palatino Linotype", Palatino, Georgia, "Liberation Serif", serif;
  --radius: 0.45rem;
  --gutter: max(clamp(0.7rem, 2.2vw, 2rem), calc((100vw - 96rem) / 2));

  --background: var(--card);
  --baize: #17362b;
  --paper: light-dark(#f3eee1, #141613);
  --done: light-dark(#23704f, #7fd0a4);
  --stands: light-dark(#5d6552, #d3d8c4);
  --ready: light-dark(#1f6796, #8cc6ee);
  --expert: light-dark(#96590a, #f0b95c);
  --waiting: light-dark(#7a4aa0, #cdaeea);
  --fault: light-dark(#b3261e, #ff9a8f);
}

html, body { background: var(--paper) }
main { padding: 1.25rem var(--gutter) 3rem }
h1, h2, h3 { font-family: var(--font-heading); font-weight: 500; letter-spacing: 0 }

/* Only the names of species are in italics. */
i { font-family: var(--font-heading); font-size: 1.1em }
:is(h2, h3) i { font-size: 1em }

.stage { color: var(--stage); font-weight: 600; white-space: nowrap }
.stage::before { content: "● " / "" }
.stage-relabeled { --stage: var(--done) }
.stage-stands { --stage: var(--stands) }
.stage-ready { --stage: var(--ready) }
.stage-examine { --stage: var(--expert) }
.stage-wait { --stage: var(--waiting) }

/* Each candidate for an old species has a color, by its place among that species' links. */
.candidate-0 { --candidate: light-dark(#1f8a70, #4cc4a5) }
.candidate-1 { --candidate: light-dark(#3f6fd1, #82a8f5) }
.candidate-2 { --candidate: light-dark(#c2437c, #f08ab6) }
.candidate-3 { --candidate: light-dark(#7d8a17, #bfcc55) }
.candidate-4 { --candidate: light-dark(#c9542c, #f5946f) }
.candidate-5 { --candidate: light-dark(#55707d, #a3bcc8) }

.catalog-number {
  font: 0.78rem ui-monospace, Menlo, Consolas, "Liberation Mono", monospace;
  white-space: nowrap;
}

.screen-head {
  display: flex;
  flex-wrap: wrap;
  align-items: center;
  gap: 0.6rem;
  margin-bottom: 1rem;
}

.screen-head hgroup { flex: 1 1 24rem }
.screen-head h2 { margin: 0; font-size: 1.6rem }
.screen-head p { max-width: 54rem; margin: 0.15rem 0 0; color: var(--muted-foreground) }

/* The look's gray buttons would be lost against the paper. */
:is(.screen-head, .reminder) button:not(.primary) {
  background: var(--card);
  box-shadow: 0 0 0 1px light-dark(#d5cdb9, #3a3a34);
}

.segmented { background: light-dark(#e2dbc8, #2a2b26) }

.sheet {
  padding: 1.1rem 1.25rem;
  border: 1px solid var(--border);
  border-radius: 0.6rem;
  background: var(--card);
  box-shadow: 0 1px 3px #3b2c0a14;
}

/* A label is ink on paper, in dark mode too. */
.slip {
  display: grid;
  align-content: start;
  padding: 0.45rem 0.65rem;
  border: 1px solid #4a4232;
  background: #fffdf6;
  box-shadow: 0 2px 4px #0002;
  color: #211d14;
  font: 0.92rem / 1.3 var(--font-heading);
  overflow-wrap: anywhere;
}

.slip small { color: #574f3d; font-size: 0.85em }

.eyebrow {
  font: 600 0.66rem var(--font-sans);
  letter-spacing: 0.08em;
  text-transform: uppercase;
  color: var(--muted-foreground);
}

@media print {
  html, body { background: none }
  main { padding: 0 }
  .screen-head, .screen-only { display: none !important }
}

@media (prefers-reduced-motion: reduce) {
  * { transition: none !important }
}
