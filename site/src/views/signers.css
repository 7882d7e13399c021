.signers { display: flex; flex-flow: row wrap; gap: 0.5rem; margin: 0; padding: 0; border: 0 }
legend { margin: 0; padding: 0 0 0.5rem }

label {
  display: flex;
  align-items: center;
  gap: 0.55rem;
  padding: 0.4rem 0.75rem 0.4rem 0.6rem;
  border: 1px solid var(--rule);
  border-radius: var(--radius);
  cursor: pointer;
  user-select: none;
}

label:hover { border-color: var(--input) }
label:has(:checked) { border-color: var(--primary); background: var(--selected) }
span { display: grid; line-height: 1.25 }
b { font-weight: 600 }
small { color: var(--muted-foreground) }
