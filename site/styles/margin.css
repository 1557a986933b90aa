/* The post and its notes share one grid, which keeps each note level with its line. */
.lines {
  position: relative;
  display: grid;
  grid-template-columns: minmax(0, 1fr) 16.5rem;
  grid-template-rows: repeat(var(--rows), auto) 1fr;
  column-gap: 1.5rem;
  min-height: 60dvh;
}

#post {
  display: grid;
  grid-area: 1 / 1 / -1;
  grid-template-columns: minmax(0, 1fr);
  grid-template-rows: subgrid;
  align-items: start;
}

#post > .offered {
  background: linear-gradient(to right, var(--amber-tint), transparent);
  box-shadow: -0.5rem 0 var(--amber-tint);
}

#post .flagged[role="link"] {
  background: var(--rose-tint);
  color: var(--rose);
  text-decoration-style: wavy;
}

::highlight(preview) { background: var(--night-cue); color: var(--night) }

.notes {
  position: relative;
  display: grid;
  grid-area: var(--row) / 2 / var(--next-row);
  align-self: start;
  gap: 0.3rem;
  padding-bottom: 0.3rem;
}

.notes::before {
  content: "";
  position: absolute;
  top: 0.8rem;
  right: 100%;
  width: 1.25rem;
  border-top: 2px dotted var(--input);
}

.note {
  padding: 0.3rem 0.6rem 0.4rem;
  border-radius: 8px;
  background: var(--tint);
  font-size: 0.8rem;
  line-height: 1.35;
  overflow-wrap: anywhere;
}

.note.offer { --tint: var(--amber-tint); --ink: var(--amber) }
.note.flag { --tint: var(--rose-tint); --ink: var(--rose) }
.note.picture { --tint: var(--blue-tint); --ink: var(--blue) }
.note p { margin: 0 0 0.25rem }
.note .choices { display: flex; flex-wrap: wrap; gap: 0.25rem }

.note button {
  height: auto;
  min-height: 1.6rem;
  padding: 0.1rem 0.5rem;
  font-size: inherit;
  text-align: start;
  white-space: normal;
}

.note .accept {
  border-color: color-mix(in srgb, var(--ink) 45%, transparent);
  background: var(--paper);
  color: var(--ink);
  font-weight: 600;
}

.note .accept:hover { background: var(--ink); color: var(--paper) }

@media (width < 46rem) {
  .paper { padding: 1rem 1rem 4rem 2.5rem }
  .lines { grid-template-columns: minmax(0, 1fr) }
  .notes { grid-area: calc(var(--row) - 1) / 1; margin-inline: -0.5rem; padding: 0 }
  .note.offer { border-radius: 8px 8px 0 0 }
  .note button { min-height: 2.1rem }
  .notes::before { display: none }

  #post > .offered {
    background: var(--amber-tint);
    box-shadow: -0.5rem 0 var(--amber-tint), 0.5rem 0 var(--amber-tint);
  }
}
