/* The listener's side is all one size and weight, as speech is. */
.listener {
  --foreground: var(--night-text);
  --muted-foreground: var(--night-muted);
  --background: var(--night);
  --border: rgb(255 255 255 / 0.14);
  --wash: rgb(255 255 255 / 0.08);
  display: flex;
  flex-direction: column;
  gap: 0.9rem;
  padding: 0.9rem 1.25rem 0;
  background: var(--night);
  color: var(--night-text);
}

.listener > header { display: flex; align-items: center; justify-content: space-between; gap: 0.5rem }
.listener h2 { margin: 0; font: 700 1.2rem var(--serif) }
.listener .hint { margin: 0 0 0.75rem; color: var(--night-muted) }

.listen, .listen:hover {
  min-width: 6rem;
  border: 0;
  border-radius: 2rem;
  background: var(--night-cue);
  color: var(--night);
  font-weight: 700;
}

.listen svg { color: inherit; fill: currentColor }

/* Here the listener's side is below the post, and a reading scrolls away from it. */
@media (width < 70rem) {
  .listen.playing { position: fixed; z-index: 3; bottom: 1rem; left: 1rem }
}

.tally { display: flex; justify-content: space-between; gap: 0.5rem; margin: 0 }
.tally > div { display: flex; flex-direction: column-reverse; color: var(--night-muted) }
.tally dt { font-size: 0.78rem }
.tally dd { margin: 0; font: 700 1.8rem/1.1 var(--serif) }
.tally small { font-size: 0.95rem; font-weight: 400 }
.tally .has-some dd { color: var(--night-cue) }

.listener .way {
  flex: 1;
  min-height: 12rem;
  margin: 0 -1.25rem;
  padding: 0 1.25rem 2rem;
  overflow-y: auto;
  overflow-wrap: anywhere;
}

.transcript, .links { display: block; margin: 0 -0.6rem; padding: 0; list-style: none }

.transcript li, .links li { margin: 0 }

.transcript button, .links button {
  display: block;
  width: 100%;
  margin: 0;
  padding: 0.2rem 0.6rem;
  border-radius: 6px;
  line-height: 1.6;
  text-align: start;
  white-space: normal;
  cursor: pointer;
}

.transcript button:hover, .transcript .current button, .links button:hover { background: var(--wash) }

.links button { padding-block: 0.5rem }
.links small { display: block; color: var(--night-muted) }

.links .trouble {
  margin-left: 0.25rem;
  padding: 0.1rem 0.4rem;
  border-radius: 4px;
  background: var(--rose-tint);
  color: var(--rose);
  font-size: 0.78rem;
  white-space: nowrap;
}
