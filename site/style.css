@import "stet/look";

@palette { color: #1668b0; gray: neutral }

:root {
  --radius: 6px;
  --font-ticket: ui-monospace, "SF Mono", Menlo, Consolas, "Liberation Mono", monospace;
  --slab: #e9e7e2;
  --panel: #fff;
  --paper: #fffdf5;
  --steel: #39424b;
  --hollow: #f3f5f7;
  --caution: #ffcb2f;
  --caution-tint: #fff8de;
  --good: #17753f;
  --bad: #bb2a20;
  --page-width: 80rem;
  --gutter: clamp(0.6rem, 2.5vw, 1.5rem);
}

@media screen and (prefers-color-scheme: dark) {
  :root {
    --slab: #14171a;
    --panel: #1f2428;
    --paper: #191c1e;
    --steel: #b9c2cb;
    --hollow: #161a1d;
    --caution-tint: #322d19;
    --good: #58c98a;
    --bad: #ff7d73;
  }
}

/* Each kind of ingredient has one color, in the ticket's margin, the bucket and the tables. */
[data-kind="cement"], [data-kind="supplement"], [data-kind="dry_additive"] { --kind: #8b8f94 }
[data-kind="water"] { --kind: #2b7fd4 }
[data-kind="ice"] { --kind: #9adcf5 }
[data-kind="sand"] { --kind: #1fb5a8 }
[data-kind="stone"] { --kind: #3d5a98 }
[data-kind="admixture"] { --kind: #a377e0 }
[data-kind="drum_water"] { --kind: #e377ac }
[data-kind="added_water"] { --kind: #f28a2e }

[data-verdict="passes"] { --verdict: #17753f; --on-verdict: #fff }
[data-verdict="fails_limits"] { --verdict: #b3261e; --on-verdict: #fff }
[data-verdict="undecided"] { --verdict: var(--caution); --on-verdict: #1c2126 }

html, body { background: var(--slab) }

.masthead {
  display: flex;
  flex-wrap: wrap;
  align-items: center;
  gap: 0.6rem 1rem;
  padding: 0.9rem max(var(--gutter), (100% - var(--page-width)) / 2 + var(--gutter));
  background: #22282e;
  color: #fff;
  border-bottom: 4px solid var(--caution);
}

.masthead hgroup { flex: 1 1 16rem }
.masthead h1 { margin: 0; font-size: 1.35rem; color: inherit }
.masthead p { margin: 0; font-size: 0.9rem; color: #c3cad1 }

main, .inputs, .panel { display: grid; grid-template-columns: minmax(0, 1fr); align-content: start }
main { gap: 1rem; max-width: var(--page-width); margin: 0 auto; padding: 1rem var(--gutter) }
.inputs { gap: 1rem }

.workbench {
  display: grid;
  grid-template-columns: minmax(0, 1fr) minmax(0, 31rem);
  gap: 1rem;
  align-items: start;
}

.details { display: grid; grid-template-columns: minmax(0, 5fr) minmax(0, 6fr); gap: 1rem }

.panel, .outcome {
  background: var(--panel);
  border-radius: 10px;
  box-shadow: 0 1px 3px #0002;
}

.panel { gap: 0.8rem; padding: 1rem clamp(0.75rem, 2.5vw, 1.25rem) 1.15rem }
.panel > header { display: flex; flex-wrap: wrap; align-items: center; gap: 0.5rem }
.panel > header h2 { margin-right: auto }
.panel h2 { margin: 0; font-size: 1.1rem }
.panel p { margin: 0 }
.outcome { overflow: hidden }
.note { font-size: 0.85rem; color: var(--muted-foreground) }

.colophon { max-width: 44rem; margin: 0 auto; padding: 0 1rem 1.5rem; text-align: center }

.fields { display: grid; gap: 0.75rem; align-items: start }
.fields.two { grid-template-columns: repeat(auto-fit, minmax(min(12rem, 100%), 1fr)) }
.fields.four { grid-template-columns: repeat(auto-fit, minmax(7.5rem, 1fr)) }
.input input { min-width: 0; width: 100% }
.input span { white-space: nowrap }

.questions { outline: 0 }
.questions:not(:has(.question)) { display: none }

.question {
  display: grid;
  grid-template-columns: minmax(0, 1fr);
  gap: 0.5rem;
  margin: 0;
  padding: 0.7rem 0.85rem;
  overflow-wrap: anywhere;
  border-left: 4px solid var(--border);
  border-radius: 4px;
  background: var(--hollow);
}

.question.open { border-color: var(--caution); background: var(--caution-tint) }
.question select { width: auto }
.question .row { --gap: 0.5rem }
.question .segmented { justify-self: start }
.quoted { display: flex; align-items: baseline; gap: 0.6rem }
.quoted .note { flex: none }
.quoted code { padding: 0; font-family: var(--font-ticket); font-weight: 700; background: none }

@media (max-width: 62rem) {
  .workbench, .details { grid-template-columns: minmax(0, 1fr) }

  /* These keep a focused field and a toast clear of the verdict's bar. */
  html { scroll-padding-block: 0.5rem 4rem }
  .toasts { --toasts-inset: auto 0.6rem 4rem auto }
}

@media screen and (min-width: 62.01rem) and (min-height: 46rem) {
  .outcome { position: sticky; top: 0.75rem }
}

@media print {
  html, body, .masthead { background: none; color: #000 }
  .masthead p, .masthead [role="group"], .panel > header button, .readings:not([open]) { display: none }
  .panel, .outcome { box-shadow: none; border: 1px solid #bbb; break-inside: avoid }
  main { display: block; print-color-adjust: exact }
  main > * + * { margin-top: 1rem }
}
