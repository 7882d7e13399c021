.masthead, .unsaved, main { --masthead-height: 3.5rem }

.masthead {
  display: flex;
  flex-wrap: wrap;
  align-items: center;
  gap: 0 1.25rem;
  padding-inline: 1.25rem;
  background: var(--deep-green);
  color: #f6f1e4;
  color-scheme: dark;
}

h1 { display: flex; flex: 1; align-items: center; gap: 0.6rem; min-width: 0; height: var(--masthead-height); margin: 0; font-size: 1.25rem }
h1 :global(svg) { flex: none; color: var(--gold) }
.title { overflow: hidden; text-overflow: ellipsis; white-space: nowrap }
.badge { flex: none; font-family: var(--font-sans); letter-spacing: 0 }
.sheets :global([role="tablist"]) { border: 0; box-shadow: none; --muted-foreground: #c2d3cb }
.panel { margin: 0; padding: 0 }

/* The warning stays in sight as the page scrolls. It's as tall as the masthead on a wide screen. */
.unsaved { position: sticky; top: 0; z-index: 3; background: var(--paper) }
.unsaved :global(.alert) { flex-wrap: wrap; align-items: center; min-height: var(--masthead-height); margin: 0; padding: 0.4rem 1.25rem; border-radius: 0 }
.unsaved :global(.alert > span) { flex: 1 1 14rem }
:global(html):has(.unsaved) { scroll-padding-top: 9rem }
.unsaved + main { --masthead-height: 7rem }

@media (max-width: 44rem) {
  .sheets { order: 1; flex-basis: 100% }
}

@media print {
  .masthead, .unsaved { display: none }
}
