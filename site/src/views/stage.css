.stage { display: grid; grid-template-columns: minmax(0, 1fr); gap: 1.25rem; padding: 1rem }
.lectern { display: flex; flex-direction: column; gap: 0.75rem }

@media (min-width: 54rem) {
  .stage { grid-template-columns: minmax(0, 1fr) 23rem }
}

/* On a wide screen the three columns fill the window, and each scrolls by itself. */
@media (min-width: 75rem) {
  .stage {
    grid-template: minmax(0, 1fr) / minmax(15rem, 19%) minmax(0, 1fr) minmax(23rem, 30%);
    gap: 0;
    max-width: 112rem;
    height: calc(100dvh - var(--masthead-height, 0px));
    margin-inline: auto;
    padding: 0 0 0 0.75rem;
  }

  .outline { order: -1; padding-block: 0.75rem }
  .lectern, .floor { position: relative; padding: 1.25rem 1rem; overflow-y: auto; scrollbar-width: thin }
  .lectern { padding-bottom: 0; scroll-padding-bottom: 6rem }
  .floor { padding-inline-start: 0.25rem }
}
