/* The rail is as tall as the cursor's paragraph, and the strip slides up it to stay in the window. */
.strip-rail {
  position: absolute;
  z-index: 1;
  display: flex;
  grid-area: var(--row) / 1 / span 1 / span 1;
  align-items: flex-end;
  width: 100%;
  height: calc(var(--text-height) + 0.3rem);
  pointer-events: none;
}

.strip-hook { position: sticky; bottom: 4rem; width: 100%; height: 0 }

.strip {
  position: relative;
  display: flex;
  gap: 0.5rem;
  margin: 0 -1.2rem 0 -1rem;
  padding: 0.2rem 0.6rem;
  border-radius: 7px;
  background: light-dark(var(--night), #1b4245);
  box-shadow: 0 2px 8px rgb(0 0 0 / 0.2);
  color: var(--night-text);
  font-size: 0.82rem;
  line-height: 1.3rem;
  overflow-wrap: anywhere;
}

.strip::before {
  content: "";
  position: absolute;
  top: -4px;
  left: calc(var(--pointer-x) + 1rem - 4px);
  width: 8px;
  height: 8px;
  rotate: 45deg;
  background: inherit;
}

.strip svg { flex: none; margin-top: 0.2rem; color: var(--night-cue) }

.said-cue {
  margin-right: 0.1rem;
  padding: 0.05rem 0.35rem;
  border-radius: 4px;
  background: rgb(127 227 205 / 0.16);
  color: var(--night-cue);
  font-size: 0.92em;
  font-weight: 600;
  white-space: nowrap;
}

.said-link { text-decoration: underline var(--night-cue); text-underline-offset: 0.2em }
.said-symbol { color: #f3bd63; font-style: italic }

@media (width < 46rem) {
  .strip { margin-right: -0.5rem }
}
