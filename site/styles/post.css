/* The paper, and the editable text that painting.stet puts on it. */
.paper {
  /* The gap under a paragraph is just tall enough for the strip. */
  --line-gap: 2.1rem;
  padding: 1.5rem 1rem 3rem 3rem;
  border: 1px solid var(--border);
  border-top: 0;
  border-radius: 0 0 12px 12px;
  background: var(--paper);
}

#title {
  width: 100%;
  min-height: 0;
  margin-bottom: 1rem;
  padding: 0;
  border: 0;
  border-radius: 0;
  outline: none;
  box-shadow: none;
  background: none;
  font: 700 2.1rem/1.25 var(--serif);
  resize: none;
}

#post {
  outline: none;
  font: 1.08rem/1.55 var(--serif);
  white-space: pre-wrap;
  overflow-wrap: anywhere;
  caret-color: var(--primary-text);
}

#post > * {
  position: relative;
  max-width: none;
  margin: 0 0 var(--line-gap) calc(var(--indent) * 1.6rem);
  font-family: inherit;
  text-wrap: wrap;
}

#post > :has(+ .joined), #post > .item:has(+ .item) { margin-bottom: 0 }
#post > blockquote:has(+ blockquote:not(.joined)) { margin-bottom: 0; padding-bottom: 0.8rem }

#post > p:only-child:has(> br)::after {
  content: "Write here, or paste a post with its formatting.";
  position: absolute;
  top: 0;
  color: var(--muted-foreground);
  pointer-events: none;
}

#post h2 { --badge: "H2"; font-size: 1.55rem }
#post h3 { --badge: "H3"; font-size: 1.22rem }
#post h4 { --badge: "H4"; font-size: 1.1rem }
#post h5 { --badge: "H5"; font-size: 1.02rem }
#post h6 { --badge: "H6"; font-size: 0.95rem }
#post :is(h2, h3, h4, h5, h6) { font-weight: 700; line-height: 1.5; color: var(--primary-text) }

#post :is(h2, h3, h4, h5, h6)::before {
  content: var(--badge) / "";
  position: absolute;
  top: 50%;
  left: -2.25rem;
  translate: 0 -50%;
  padding: 0.1rem 0.3rem;
  border-radius: 4px;
  background: color-mix(in srgb, currentColor 12%, transparent);
  font: 700 0.68rem var(--font-sans);
}

#post .item { padding-left: 1.9rem }

#post .item::before {
  content: "•";
  position: absolute;
  right: calc(100% - 1.3rem);
  font-weight: 700;
  white-space: nowrap;
  color: var(--primary-text);
}

#post .item[data-number]::before { content: attr(data-number) "." }
#post blockquote { padding: 0 0 0 1rem; border-left: 3px solid var(--primary-text); color: inherit }

#post .caption { color: var(--muted-foreground) }

#post .strong { font-weight: 700 }
#post .em { font-style: italic }
#post .u { text-decoration: underline }
#post .s { text-decoration: line-through }
#post .code { font: 0.9em ui-monospace, monospace }
#post .sup { vertical-align: super; font-size: 0.75em }
#post .sub { vertical-align: sub; font-size: 0.75em }

/* A reading is drawn above its word's first letter, and is no part of the text. */
#post [data-reading]:not([data-embed])::before {
  content: attr(data-reading) / "";
  position: absolute;
  translate: 0 -0.7em;
  font-size: 0.5em;
  line-height: 1;
  white-space: nowrap;
  pointer-events: none;
}

#post [role="link"] {
  color: var(--primary-text);
  text-decoration: underline;
  text-underline-offset: 0.2em;
}

#post [data-embed] {
  display: inline-block;
  max-width: 95%;
  padding: 0.4rem 0.7rem;
  border: 1px dashed var(--input);
  border-radius: 6px;
  overflow: hidden;
  font-size: 0;
  white-space: nowrap;
  vertical-align: middle;
}

#post [data-embed].selected { border: 1px solid var(--primary-text); background: color-mix(in srgb, var(--primary-text) 18%, transparent) }
#post [data-embed]::before { content: attr(data-embed) " "; font: 700 0.85rem var(--font-sans) }
#post [data-embed]::after { content: attr(data-description); font: 0.85rem var(--font-sans) }
