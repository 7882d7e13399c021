.prompter { display: grid; gap: 1.25rem; border-top: 6px solid var(--baize) }

.prompter.detour {
  border-top-color: var(--gold);
  background: linear-gradient(var(--detour-paper), var(--paper) 9rem);
}

.detour header .eyebrow { color: var(--detour) }
.prompter > header h2 { margin: 0.2rem 0 0; font: 600 1.15rem/1.3 var(--font-sans); outline: none }

/* Most speeches fit in this height, so the controls below stay put from one step to the next. */
.reading { display: grid; align-content: start; gap: 0.6rem; min-height: 13.5rem }
.reading .eyebrow { display: flex; align-items: center; gap: 0.4rem; color: var(--primary-text) }

blockquote {
  margin: 0;
  padding: 0;
  border: 0;
  color: var(--foreground);
  font: clamp(1.35rem, 2vw, 1.9rem)/1.35 var(--serif);
  overflow-wrap: anywhere;
  animation: appear 0.35s ease-out;
}

.aside { margin: 0; color: var(--muted-foreground); font-style: italic }
form { display: grid; gap: 1rem; max-width: none; padding-top: 1.25rem; border-top: 1px dashed var(--rule) }
.ticking { display: flex; flex-wrap: wrap; align-items: center; gap: 0.5rem 1rem }
.ticking button { min-height: 2.9rem; padding-inline: 1.4rem; font-size: 1.05rem }
.waiting { margin: 0; color: var(--muted-foreground) }

@media (max-height: 52rem), (max-width: 44rem) {
  .prompter { gap: 0.75rem; padding-block: 1rem }
  .reading { min-height: 9rem }
  blockquote { font-size: clamp(1.35rem, 1.8vw, 1.6rem) }
  form { gap: 0.75rem; padding-top: 0.75rem }
}

@keyframes appear { from { opacity: 0; translate: 0 0.3rem } }
