.planner, section { display: grid; grid-template-columns: minmax(0, 1fr); gap: 1rem }
.planner { max-width: 48rem; margin-inline: auto; padding: 1.25rem 1rem 4rem }
header { margin-bottom: 0.5rem }
h1 { margin: 0.75rem 0 0.25rem; font-size: 2.4rem; outline: none }
h2 { margin: 0; font-size: 1.4rem }
p { margin: 0; color: var(--muted-foreground) }
h2 + p { margin-top: -0.6rem }
ul { margin: 0 }
.readiness { border-top: 6px solid var(--baize) }
