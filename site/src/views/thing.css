/* Everything is in ems, so that --thing-size scales the whole picture. */
.thing {
  position: relative;
  display: grid;
  align-content: start;
  justify-items: center;
  gap: 0.3em;
  width: min-content;
  min-width: 6.4em;
  padding-bottom: 0.4em;
  border: 1px dashed color-mix(in srgb, currentColor 45%, transparent);
  border-radius: 0.3em 0.3em 0.7em 0.7em;
  font-size: var(--thing-size, 0.72rem);
  line-height: 1.15;
  animation: set-down 0.45s ease-out;
}

.bagged {
  border: 1px solid #9fb0b8;
  background: linear-gradient(125deg, #f7fafb 25%, #dfe8ec 42%, #f4f8f9 50%, #d5e0e5);
  box-shadow: 0 0.1em 0.3em #0003;
  color: #1d2a30;
}

.tape { justify-self: stretch; padding: 0.25em; text-align: center; font-style: italic }

/* A bag widens to fit its number, as far as a seat on a phone allows, and then the number wraps. */
.bagged .tape {
  width: max-content;
  min-width: 100%;
  max-width: 11.5em;
  overflow-wrap: anywhere;
  border-radius: 0.22em 0.22em 0 0;
  background: repeating-linear-gradient(-45deg, #0000 0 0.4em, #0002 0.4em 0.8em) var(--tape);
  color: white;
  font-style: normal;
  font-weight: 700;
}

.smart-card {
  position: relative;
  display: grid;
  place-items: center end;
  width: 3.7em;
  height: 2.35em;
  padding-inline-end: 0.45em;
  border: 1px solid #aaa596;
  border-radius: 0.35em;
  background: #fffefa;
}

.smart-card::before {
  content: "";
  position: absolute;
  inset: 0.65em auto auto 0.45em;
  width: 0.95em;
  height: 0.75em;
  border-radius: 0.15em;
  background: linear-gradient(135deg, #f0d488, #c2952d);
}

.written { border-color: #8ea6d6; background: linear-gradient(135deg, #2f4f8f, #182a52); color: var(--gold) }
.device { display: grid; place-items: center; height: 1.175em; font-size: 2em }
.name { padding-inline: 0.2em; font-weight: 600; text-align: center; overflow-wrap: anywhere }
.subject { outline: 3px solid var(--gold); outline-offset: 2px }
.struck .smart-card, .struck .device { opacity: 0.45 }
.missing { border: 2px dotted; background: none; box-shadow: none; color: inherit }
.missing .tape { opacity: 0.7 }

.stamp {
  position: absolute;
  grid-row: 2;
  top: 0.35em;
  padding: 0.1em 0.3em;
  border: 2px solid;
  background: #fffd;
  color: var(--tape);
  font-weight: 800;
  text-transform: uppercase;
  rotate: -12deg;
}

@keyframes set-down { from { opacity: 0; scale: 1.25; translate: 0 -0.8em } }
