/* The masthead, the toolbar and the columns of the page. */
body { background: var(--desk) }

.masthead {
  display: flex;
  flex-wrap: wrap;
  align-items: center;
  gap: 0.5rem 0.75rem;
  padding: 0.75rem 1.25rem;
}

.masthead h1 {
  display: flex;
  align-items: center;
  gap: 0.4rem;
  margin: 0;
  font: 700 1.3rem var(--serif);
  color: var(--primary-text);
}

.masthead > p { margin: 0; color: var(--muted-foreground) }

.masthead > .end { margin-left: auto }
.masthead > .end > button:not(.ghost, :hover) { background: var(--paper); box-shadow: 0 0 0 1px var(--border) }

.help { --popover-width: min(25rem, 100vw - 1rem) }
.help p { margin: 0 0 0.75rem }

dialog.roomy { --code-max-height: 45dvh; width: min(46rem, 100vw - 1.5rem); max-width: none }
dialog.roomy form { max-width: none; grid-template-columns: minmax(0, 1fr) }
dialog.roomy form > p { margin: 0 }
dialog.roomy:has(.rewritten) { --code-max-height: 32dvh }
dialog.roomy [role="radiogroup"] { --gap: 1.5rem }
dialog.picture dl { display: grid; grid-template-columns: auto minmax(0, 1fr); align-items: baseline; gap: 0.25rem 1rem; margin: 0 }
dialog.picture dt { margin: 0; color: var(--muted-foreground) }
dialog.picture dd { margin: 0; overflow-wrap: anywhere }
.rewritten p { margin: 0 }
.rewritten ul { max-height: 6.5rem; margin: 0.25rem 0 0; overflow-y: auto; overflow-wrap: anywhere }

.desk { min-width: 0; padding: 0 1.25rem 2rem }
.masthead, .desk { width: 100%; max-width: 64rem; margin-inline: auto }

.bar {
  position: sticky;
  top: 0;
  z-index: 2;
  display: flex;
  flex-wrap: wrap;
  justify-content: space-between;
  gap: 0.25rem;
  padding: 0.4rem 0.6rem;
  border: 1px solid var(--border);
  border-radius: 12px 12px 0 0;
  background: var(--paper);
}

.to-do, .to-do p, .to-do .done { display: flex; align-items: center; gap: 0.4rem; margin: 0 }
.to-do p > span { padding: 0.15rem 0.55rem; border-radius: 1rem; font-size: 0.8rem; font-weight: 600 }
.to-do .offers { background: var(--amber-tint); color: var(--amber) }
.to-do .flags { background: var(--rose-tint); color: var(--rose) }
.to-do .pictures { background: var(--blue-tint); color: var(--blue) }
.to-do .done { color: var(--primary-text) }

.tools { display: flex; flex-wrap: wrap; align-items: center; gap: 0.1rem }
.tools > * { flex: none }
.tools :is(.kind, .size) { border-color: transparent; box-shadow: none; background-color: transparent }
.tools .kind { width: 9rem }
.tools .size { width: 6rem }
.tools hr { height: 1.3rem; margin: 0 0.35rem; border: 0; border-left: 1px solid var(--border) }

@media (width >= 70rem) {
  .app { display: grid; grid-template: auto 1fr / minmax(0, 1fr) clamp(21rem, 27vw, 30rem) }
  .app > .listener { position: sticky; top: 0; grid-area: 1 / 2 / span 2; height: 100dvh }
}

@media (width < 46rem) {
  .masthead { padding-inline: 0.75rem }
  .masthead > p { display: none }
  .desk { padding: 0 0.4rem 1rem }
  .bar { justify-content: start; gap: 0.25rem 0; padding-inline: 0.3rem }
  .tools { display: contents }
  .tools hr { display: none }
  .tools .icon { width: 1.8rem; min-width: 0 }
  .to-do { flex-wrap: wrap; justify-content: end; margin-left: auto }
  .to-do, .to-do p { gap: 0.2rem }
}
