.preview {
  padding: 0.75rem 1rem;
  border-inline-start: 3px solid var(--gold);
  border-radius: 0 8px 8px 0;
  background: var(--detour-paper);
}

.preview h3 { color: var(--detour) }
ol { max-height: 34dvh; margin: 0.4rem 0 0; padding-inline-start: 1.75rem; overflow-y: auto; font-size: 0.875rem }
li { margin: 0 }
