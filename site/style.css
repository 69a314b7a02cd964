@import "stet/look";

@palette { color: #b4492f; gray: warm }

:root {
  --ink: #3a2c26;
  --paper: #fff9ec;
  --rule: #e2d5b9;
  --font-heading: "Iowan Old Style", "Palatino Linotype", Palatino, Georgia, serif;
  --radius: 10px;
}

.game {
  display: grid;
  grid-template: auto minmax(16rem, 1fr) auto / minmax(0, 1fr);
  height: 100dvh;
  color: var(--ink);
  background: var(--paper);
}

/* The title and the hills. */
.game > header {
  display: flex;
  align-items: center;
  gap: 0 0.5rem;
  padding: 0 1rem;
  border-bottom: 2px solid var(--ink);
}

h1 { margin: 0 auto 0 0; font-size: 1.45rem; white-space: nowrap; }
[role="tablist"] { gap: 0; margin: 0; border: 0; box-shadow: none; overflow-x: auto; }

[role="tab"] {
  display: grid;
  justify-items: center;
  gap: 1px;
  height: auto;
  padding: 0.55rem 0.8rem;
  white-space: nowrap;
}

[role="tab"][aria-selected="true"] { background: #f6e9cc; }

.stars { display: inline-flex; gap: 1px; color: #b7a888; font-size: 0.8em; }
.stars span { display: flex; }
.stars svg { width: 1em; height: 1em; }
.stars .earned svg { color: #a86c00; fill: #f6c23e; }

/* The hillside, and the cards that lie on it. */
.stage { position: relative; display: grid; margin: 0; padding: 0; overflow: hidden; }
.picture { position: relative; }
#hillside { position: absolute; width: 100%; height: 100%; outline-offset: -3px; touch-action: none; }
#hillside.can-grab { cursor: grab; }
#hillside.grabbing { cursor: grabbing; }

.report, .stone-card {
  position: absolute;
  padding: 0.9rem 1.1rem;
  border: 2px solid var(--ink);
  border-radius: 14px;
  background: var(--paper);
}

.report { inset: auto auto 1rem 1rem; width: min(27rem, 34%); }
.report h2 { display: flex; flex-wrap: wrap; align-items: center; gap: 0 0.6rem; margin: 0; font: 700 1.55rem/1.2 var(--font-heading); }
.report p { margin: 0.35rem 0 0; }

.outlook { color: #9a3a22; font-weight: 600; }
.outlook.good { color: #22703a; }

.choices { display: flex; flex-wrap: wrap; gap: 0.5rem; margin-top: 0.6rem; }

.cuts { display: flex; flex-wrap: wrap; gap: 0.3rem; margin-block: 0.5rem; }
.cuts [aria-pressed="true"] { color: var(--paper); background: var(--ink); }

.gauge { display: grid; grid-template-columns: 1fr auto; gap: 0.3rem; color: #b3261e; }
.gauge.onward { color: #22703a; }
.gauge span { color: var(--ink); font-variant-numeric: tabular-nums; }
.track { position: relative; grid-column: 1 / -1; height: 8px; border-radius: 4px; background: var(--rule); }
.spin { height: 100%; border-radius: inherit; background: currentColor; }
.needed { position: absolute; inset-block: -3px; width: 3px; background: var(--ink); }

.stone-card {
  inset: 1rem 1rem auto auto;
  display: grid;
  grid-template-columns: 6rem 9.5rem;
  align-items: center;
  gap: 0.4rem 0.7rem;
  padding: 0.6rem 0.8rem;
}

.stone-card p { margin: 0; }
.rest { fill: #ddd6c6; stroke: var(--ink); stroke-width: 2; stroke-linejoin: round; }
.weight { font: 700 2rem/1.1 var(--font-heading); font-variant-numeric: lining-nums tabular-nums; }

.goals {
  grid-column: 1 / -1;
  display: flex;
  justify-content: space-around;
  gap: 0.6rem;
  margin: 0;
  padding: 0.5rem 0 0;
  border-top: 1px solid var(--rule);
  font-size: 0.85rem;
  white-space: nowrap;
}

.goals li { display: grid; justify-items: center; margin: 0; }

.best { font-weight: 600; }
.best small { font-size: 0.8em; line-height: 1; }

/* The buttons. */
.toolbar {
  display: flex;
  flex-wrap: wrap;
  align-items: center;
  gap: 0.5rem;
  padding: 0.65rem 1rem;
  border-top: 2px solid var(--ink);
  outline: none;
}

.toolbar button { min-height: 2.6rem; }
.toolbar .end { margin-left: auto; }
.toolbar .primary { padding-inline: 1.4rem; font-weight: 600; }
.toolbar input { flex: 8 1 4rem; width: 4rem; }
:is(.toolbar, .choices) button:not(.primary, .ghost), .cuts [aria-pressed="false"] { background: #f3e6c8; }
:is(.toolbar, .choices) button:not(.primary):enabled:hover { background: #ead8ae; }
.toolbar .edits { display: flex; }
.spare { padding: 0 0.5em; border-radius: 1em; background: var(--paper); font-size: 0.85em; }
.toasts { --toasts-inset: auto 1rem 5rem auto; }

.help { width: min(52rem, 100% - 2rem); max-width: none; background: var(--paper); }
.help h2 { margin-bottom: 1rem; outline: none; font: 700 1.55rem var(--font-heading); }

/* On a narrow screen, the cards move off the picture. */
@media (max-width: 960px) {
  .game > header { flex-wrap: wrap; padding: 0.3rem 0.75rem 0; }
  h1 { flex: 1 1 0; font-size: min(1.2rem, 4.8vw); white-space: normal; }
  [role="tablist"] { order: 1; flex-basis: 100%; }

  [role="tab"] {
    flex: 1 1 0;
    grid-template-rows: 1fr auto;
    padding: 0.3rem 0.2rem;
    font-size: 0.72rem;
    line-height: 1.15;
    white-space: normal;
  }

  .cuts { flex-wrap: nowrap; overflow-x: auto; }
  .cuts button { flex: none; }

  /* The report gives up whatever room is lacking, since it can scroll. */
  .stage { grid-template: auto minmax(8rem, 1fr) minmax(0, 9.5rem) / minmax(0, 1fr); }

  .report, .stone-card {
    position: static;
    width: auto;
    border-radius: 0;
  }

  .report { padding: 0.5rem 0.75rem; border-width: 2px 0 0; overflow-y: auto; font-size: 0.85rem; }
  .report h2 { font-size: 1.2rem; }
  .report:has(.choices) { padding-bottom: 0; }
  .report:has(.choices) p { margin-top: 0.15rem; line-height: 1.3; }

  /* The card's buttons stay in sight, even if its words have to scroll. */
  .choices { position: sticky; bottom: 0; gap: 0.35rem; margin: 0; padding-block: 0.25rem; background: var(--paper); }

  .stone-card {
    order: -1;
    grid-template-columns: 3.2rem 1fr auto;
    padding: 0.2rem 0.75rem;
    border-width: 0 0 2px;
    font-size: 0.8rem;
  }

  .weight { font-size: 1.4rem; }
  .goals { grid-column: auto; padding: 0; border: 0; font-size: 0.75rem; }
  .toolbar { gap: 0.35rem; padding: 0.5rem 0.75rem; border-top: 1px solid var(--rule); }
  .toolbar > button:not(.icon) { flex: 1 1 auto; }

  /* A notice lies over the stone's card, which has no buttons. */
  .toasts { --toasts-inset: 6.25rem 1rem auto auto; }
  .toast:not(:last-child) { display: none; }
}

@media (max-width: 380px) {
  .stone-card { grid-template-columns: 2.4rem 1fr auto; column-gap: 0.4rem; font-size: 0.75rem; }
  .weight { font-size: 1.2rem; }
  .goals { gap: 0.4rem; }
}

/* A small phone can't spare another row for the toolbar. */
@media (max-width: 420px) and (max-height: 620px), (max-width: 720px) and (max-height: 500px) {
  .toolbar { font-size: 0.875rem; }
  .toolbar > button:not(.icon) { gap: 0.25em; padding-inline: 0.4rem; }
  .toolbar > .primary svg { display: none; }
  .toolbar .edits button { width: 2.25rem; }
}

/* A phone on its side has room for them beside it. */
@media (max-width: 960px) and (max-height: 500px) {
  .game { grid-template-rows: auto minmax(10rem, 1fr) auto; }
  .game > header { flex-wrap: nowrap; padding-top: 0; }
  h1 { flex: none; font-size: min(1.2rem, 2.4vw); }
  [role="tablist"] { order: 0; flex: 1; }
  .stage { grid-template: auto minmax(0, 1fr) / minmax(0, 1fr) 14rem; }
  .picture { grid-area: 1 / 1 / 3; border-right: 2px solid var(--ink); }
  .report { border: 0; }
  .goals { grid-column: 1 / -1; }
  .stage:has(.choices) .goals { display: none; }
  .toasts { --toasts-inset: 3.25rem 1rem auto auto; }
}
