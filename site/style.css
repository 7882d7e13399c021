@import "stet/look";

@palette { color: #1f5c48; gray: warm }

/* Paper, green baize and the red tape of a security bag. Amber is kept for detours. */
:root {
  --radius: 8px;
  --serif: "Iowan Old Style", "Palatino Linotype", Palatino, Charter, Georgia, "Liberation Serif", serif;
  --digits: ui-monospace, "SF Mono", Menlo, Consolas, "Liberation Mono", monospace;
  --font-heading: var(--serif);
  --desk: light-dark(#f3efe6, #151412);
  --paper: light-dark(#fffdf8, #211f1c);
  --rule: light-dark(#ddd5c4, #3a3732);
  --baize: light-dark(#1f5c48, #1a4a3b);
  --deep-green: #14352b;
  --tape: #b3261e;
  --gold: #e2b955;
  --detour: light-dark(#8a4b00, #f2b95f);
  --detour-paper: light-dark(#fdefcf, #382b14);
  --lift: 0 1px 2px #0000000f, 0 10px 30px -12px #3a2c1038;
}

@media screen {
  html, body { background: var(--desk) }
}

h2, h3 { font-family: var(--serif) }

.eyebrow {
  margin: 0;
  color: var(--muted-foreground);
  font: 600 0.75rem/1.4 var(--font-sans);
  letter-spacing: 0.08em;
  text-transform: uppercase;
}

.paper {
  --background: var(--paper);
  padding: clamp(1rem, 2.4vw, 2.25rem);
  border: 1px solid var(--rule);
  border-radius: 12px;
  background: var(--paper);
  box-shadow: var(--lift);
}

.digits { font-family: var(--digits) }

@media (prefers-reduced-motion: reduce) {
  * { animation: none !important; transition: none !important }
}
