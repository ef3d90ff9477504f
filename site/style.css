@import "stet/look";

/* This sheet has what the views share. Each view's own rules are beside it, in src/. */
@palette { color: #0d6b5c; gray: warm }

:root {
  --font-heading: "Iowan Old Style", "Palatino Linotype", Georgia, "Liberation Serif", serif;
  --desk: light-dark(#f6f3ec, #151715);
  --paper: light-dark(#fffefb, #1f2220);

  /* Each of these means the same in the form, the chart and the bar. */
  --over: light-dark(#0d6b5c, #4fc3ac);
  --control: light-dark(#5b3fa8, #bba6f5);
  --traded: light-dark(#1f5fa8, #8fbcf2);
  --under: light-dark(#8496a3, #7b8d9a);
  --gap-ink: light-dark(#8a5a00, #ecbb5c);
  --gap-fill: light-dark(#f0cf8a, #6b5322);
  --fault: light-dark(#b92d25, #ff8a80);
  --hatching: repeating-linear-gradient(135deg, var(--gap-fill) 0 3px, var(--paper) 3px 5px);
}

html, body { background: var(--desk) }
h2, h3 { font-family: var(--font-heading); overflow-wrap: anywhere }
:is(h2, h3):focus { outline: none }
h2 { font-size: 1.75rem }
h3 { font-size: 1.2rem }
dt { font-size: inherit }

.step { display: grid; grid-template-columns: minmax(0, 1fr); gap: 1rem }

.panel {
  --background: var(--paper);
  display: grid;
  grid-template-columns: minmax(0, 1fr);
  gap: 0.75rem;
  padding: 1rem clamp(0.625rem, 2.5vw, 1.125rem);
  background: var(--paper);
  border: 1px solid var(--border);
  border-radius: 0.75rem;
  scroll-margin: 1rem;
}

.hatched { background: var(--hatching) }

.notice {
  --tone: var(--gap-ink);
  display: grid;
  grid-template-columns: auto minmax(0, 1fr);
  gap: 0.625rem;
  margin: 0;
  padding: 0.625rem 0.75rem;
  border-radius: 0.5rem;
  background: color-mix(in srgb, var(--tone) 10%, var(--paper));
  font-size: 0.875rem;
  overflow-wrap: anywhere;
}

.notice.is-fault { --tone: var(--fault) }
.notice.is-good { --tone: var(--over) }
.notice > svg { margin-top: 0.15rem; color: var(--tone) }
.notice strong { color: var(--tone) }

@media print {
  html, body { background: none }
  .screen-only { display: none !important }
}
