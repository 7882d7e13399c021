.transcript { display: grid; grid-template-columns: minmax(0, 1fr); gap: 1rem; max-width: 60rem; margin-inline: auto; padding: 1.25rem 1rem }
article { overflow-wrap: break-word }
header { display: grid; gap: 0.4rem; padding-bottom: 1.25rem; border-bottom: 4px double var(--rule); text-align: center }
p, h2, h4 { max-width: none; margin: 0 }
h2 { font-size: 2rem }
h3 { margin: 1.75rem 0 0.6rem; font-size: 1.3rem; break-after: avoid }
h4 { font: 600 0.95rem/1.5 var(--font-sans) }
ol, ul { margin: 0; padding: 0; list-style: none }
li, .history { margin: 0; break-inside: avoid }
.events li { display: flex; flex-wrap: wrap; gap: 0 1rem; padding: 0.55rem 0.75rem; border-inline-start: 3px solid transparent }
.events div { flex: 1 1 16rem; min-width: 0 }
.events .detour { border-color: var(--gold); background: var(--detour-paper) }
time { flex: 0 0 5.5rem; padding-top: 0.1rem; font-variant-numeric: tabular-nums }
time, .attested { color: var(--muted-foreground); font-size: 0.85rem }
.speech { font: 1.08rem/1.4 var(--serif) }
.signatures { display: grid; grid-template-columns: repeat(auto-fill, minmax(13rem, 1fr)); gap: 0 2rem }
.signatures li { margin-top: 3rem; padding-top: 0.25rem; border-top: 1px solid; font-size: 0.85rem }

@media print {
  .tools { display: none }
  .transcript, .transcript article { display: block; padding: 0; border: 0; background: none; box-shadow: none }
}
