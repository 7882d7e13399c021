.mishaps { display: grid; gap: 0.5rem; padding-inline: 0.25rem }
.mishaps .row { --gap: 0.4rem }
.mishaps button { flex: 1 1 auto; gap: 0.3rem; padding-inline: 0.35rem; border: 1px solid var(--rule); --secondary: var(--paper) }

/* These buttons are needed in a hurry, so they're always in the same place. */
@media (min-width: 75rem) {
  .mishaps { position: sticky; bottom: 0; margin-top: auto; padding-block: 0.5rem 0.75rem; background: var(--desk) }
}
