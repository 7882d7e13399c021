.script { display: grid; align-content: start; gap: 0.5rem; font-size: 0.875rem }
.part { padding: 0.4rem 0.25rem }
h3 { display: flex; align-items: center; gap: 0.35rem; padding: 0 0.4rem 0.25rem }
ol { margin: 0; padding: 0; list-style: none }
li { display: flex; gap: 0.5rem; margin: 0; padding: 0.28rem 0.4rem; border-radius: 6px; line-height: 1.35 }
.mark { flex: 0 0 1.3rem; color: var(--muted-foreground); font-variant-numeric: tabular-nums; text-align: end }
.step-title { min-width: 0; overflow-wrap: anywhere }
.done { color: var(--muted-foreground) }
.done .mark { color: var(--success) }
li[aria-current] { background: var(--baize); color: white; font-weight: 600; scroll-margin-block: 5rem 50dvh }
li[aria-current] .mark { color: inherit }

.detour {
  margin-inline-start: 0.75rem;
  border-inline-start: 3px solid var(--gold);
  border-radius: 0 8px 8px 0;
  background: var(--detour-paper);
}

.detour h3 { color: var(--detour) }
.detour li[aria-current] { background: #8a4b00 }

@media (min-width: 75rem) {
  .script { height: 100%; overflow-y: auto; scrollbar-width: thin }
}
