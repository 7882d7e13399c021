.scroller { overflow-x: auto }
.timeline { display: grid; grid-template-columns: min(10rem, 24vw) minmax(0, 1fr); gap: 0.35rem 0.5rem; padding: 3px }

button {
  position: sticky;
  inset-inline-start: 0;
  z-index: 1;
  padding-inline: 0.5rem;
  background: var(--paper);
  font-size: 0.875rem;
  text-align: start;
  overflow-wrap: anywhere;
}

button[aria-pressed="true"] { background: var(--selected); font-weight: 600 }
.track { display: flex }
.run, .stay { flex-basis: 0; min-width: 0; font-size: 0.75rem }
.caption { display: block; padding-inline: 0.4rem; overflow: hidden; text-overflow: ellipsis; white-space: nowrap }
.run { box-shadow: inset 1px 0 var(--input); color: var(--muted-foreground); font-weight: 600; line-height: 1.6rem }

/* A heading that doesn't fit wraps below the empty first item, and so out of sight. */
.run { display: flex; flex-wrap: wrap; height: 1.6rem; overflow: clip }
.run::before { content: ""; width: 0.3rem; height: 100% }
.run span { flex: none; white-space: nowrap }
.run.detour { background: var(--detour-paper); color: var(--detour) }

.stay { container-type: inline-size; align-content: center; min-height: 2rem; border-radius: 4px; box-shadow: inset -1px 0 var(--paper); color: white }
.sealed { border-top: 5px solid #d2382e }
.at-safe { background: light-dark(#d5dade, #434b52); color: light-dark(#272d32, white) }
.at-table { background: #24705a }
.at-person { background: #35579b }
.at-machine { background: var(--gold); color: #2b2105 }
.at-evidence { background: repeating-linear-gradient(-45deg, #0000 0 6px, #0002 6px 12px) #75562b }

/* A bar that's crossed out or hollow can be told from a good one without their colors. */
.stay.struck { background-image: repeating-linear-gradient(45deg, #0000 0 6px, var(--paper) 6px 8px), repeating-linear-gradient(-45deg, #0000 0 6px, var(--paper) 6px 8px) }
.struck .caption { width: fit-content; max-width: 100%; background: var(--paper); color: var(--destructive) }
.stay.missing { outline: 2px dashed var(--destructive); outline-offset: -2px; border-top-color: transparent; background: none; color: var(--destructive) }

@container (max-width: 2.9rem) {
  .caption { display: none }
}

.legend { display: flex; flex-wrap: wrap; gap: 0.4rem 1.25rem; margin: 0; padding: 0; font-size: 0.85rem; list-style: none }
.legend li { display: flex; align-items: center; gap: 0.4rem; margin: 0 }
.legend .stay { flex: 0 0 1.4rem; width: 1.4rem; min-height: 1rem; box-shadow: none }
.legend .sealed { background: var(--rule) }
