.paper {
  --line: 1.4rem;
  display: grid;
  grid-template-columns: auto minmax(0, 1fr);
  background: var(--paper);
  border: 1px solid var(--border);
  border-radius: var(--radius);
  overflow: hidden;
}

.paper:focus-within { outline: 2px solid var(--ring); outline-offset: 1px }

/* The margin and the text have the same padding and line height, which keeps them level. */
.margin, textarea { margin: 0; padding: 0.7rem 0.6rem; line-height: var(--line) }

.margin { list-style: none; width: 7.4rem; border-right: 1px dashed var(--border) }
.margin li { display: flex; align-items: center; gap: 0.4rem; height: var(--line); margin: 0 }
.line-number { flex: none; width: 1.1rem; font-size: 0.68rem; text-align: right; color: var(--muted-foreground) }

textarea {
  field-sizing: fixed;
  max-height: none;
  font-family: var(--font-ticket);
  font-size: 0.78rem;
  white-space: pre;
  overflow: auto hidden;
  text-overflow: clip;
  resize: none;
  background: none;
  border: 0;
  border-radius: 0;
  outline: 0;
  box-shadow: none;
}

textarea:placeholder-shown { white-space: pre-wrap; font-size: 0.9rem }

.tag {
  flex: 1;
  padding: 0 0.35rem;
  font-size: 0.68rem;
  font-weight: 600;
  line-height: 1.1rem;
  white-space: nowrap;
  border-left: 3px solid var(--kind);
  border-radius: 2px;
  background: color-mix(in srgb, var(--kind) 16%, transparent);
}

.tag.unknown { --kind: #1c2126; background: var(--caution); color: #1c2126 }
.tag.quiet { --kind: transparent; font-weight: 400; color: var(--muted-foreground) }

.to-log { display: contents }

/* The verdict's bar has the button here. */
@media (max-width: 62rem) {
  .to-log { display: none }
}

@media (max-width: 40rem) {
  .margin { width: 6.4rem; padding-inline: 0.2rem }
}
