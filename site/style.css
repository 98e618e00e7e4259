@import "stet/look";

@palette { color: #ffc46b; gray: cool }

:root {
  --font-heading: "Iowan Old Style", "Palatino Linotype", Palatino, Georgia, "Liberation Serif", serif;
  --radius: 10px;
  --night: #15131c;
  --panel: #1f1c29;
  --edge: #363145;
  --chalk: #f7f2e8;
  --dim: #aca5bb;
  --lamp: #ffc46b;
  --good: #7fe0a0;
  --bad: #ff8f86;
}

html {
  color: var(--chalk);
  background: radial-gradient(70rem 36rem at 25% 0, #28213a, transparent) no-repeat var(--night);
}

body, .page { color: inherit; background: none; }

/* The look's gray buttons would be too green for these panels. */
button:not(.primary, .danger, .ghost, .plain) { background: #353045; }
button:not(.primary, .danger, .ghost, .plain):hover { background: #433d57; }

canvas { display: block; width: 100%; }
.clickable { cursor: pointer; }

.page { max-width: 76rem; margin-inline: auto; padding: 0 1.25rem 1rem; }

/* The page takes the focus when a button goes away, only so that it goes on hearing keys. */
.page:focus { outline: none; }

.masthead { display: flex; align-items: center; gap: 0.5rem; min-height: 3.5rem; }
.masthead h1 { flex: none; margin: 0; font-size: 1.6rem; font-weight: 500; }

.masthead p {
  flex: 1;
  margin: 0.3rem 0 0 1rem;
  font-size: 0.875rem;
  line-height: 1.25;
  color: var(--dim);
}

/* The title's last word has a ghost of its own. */
.masthead em { color: #ff7d74; text-shadow: 0.14em 0.08em 0.12em rgb(84 216 226 / 0.55); }

main {
  display: grid;
  grid-template-columns: minmax(0, 1fr) minmax(0, 1.25fr);
  gap: 0.75rem 1.75rem;
}

h2 { margin: 0; font-size: 1.15rem; font-weight: 500; }

/* The row of glances */

.glances {
  grid-column: 1 / -1;
  display: flex;
  align-items: center;
  justify-content: safe center;
  margin: 0;
  padding: 0.5rem 0.75rem;
  list-style: none;
  overflow-x: auto;
  border: 1px solid var(--edge);
  border-radius: 14px;
  background: var(--panel);
}

.glances li { display: flex; align-items: center; flex: 0 1 auto; min-width: 5.75rem; margin: 0; }

.glances .start {
  flex: none;
  min-width: 0;
  flex-direction: column;
  padding-inline: 0.25rem;
  color: var(--dim);
}

.glances .start svg { width: 1.5rem; height: 1.5rem; }

.jump {
  display: grid;
  place-content: center;
  width: 2.4rem;
  min-width: 2rem;
  font-size: 0.85rem;
  line-height: 1.25;
  color: var(--dim);
}

.jump.found { font-weight: 600; color: var(--lamp); }
.jump.found span { border-bottom: 1px dotted; }
.jump.unknown { font: italic 600 1.5rem var(--font-heading); color: var(--lamp); }

.glance {
  display: block;
  flex: 0 1 auto;
  width: auto;
  min-width: 0;
  padding: 0.3rem 0.3rem 0.1rem;
  border: 2px solid transparent;
  border-radius: 12px;
  background: var(--night);
}

.glance:hover { border-color: var(--edge); }

.glance[aria-pressed="true"] {
  border-color: var(--chalk);
  box-shadow: 0 0 12px rgb(255 244 220 / 0.3);
}

/* In a crowded row the cards shrink, so that the jumps keep clear of them. */
.glance canvas { width: 3.5rem; max-width: 100%; }

.glance > span {
  display: flex;
  justify-content: center;
  align-items: center;
  gap: 0.2rem;
  font-weight: 600;
  font-size: 0.85rem;
}

.glance svg { width: 0.9rem; height: 0.9rem; }
.glance.is-explained > span { color: var(--good); }
.glance.is-clashing > span { color: var(--bad); }
.glance.is-unplaced > span { color: var(--lamp); }

/* The bench */

.desk {
  display: grid;
  grid-template-columns: minmax(0, 1.75fr) minmax(0, 1fr);
  grid-template-rows: auto 1fr;
  gap: 0.75rem 1.1rem;
  padding: 0.9rem 1.1rem;
  border: 1px solid var(--edge);
  border-radius: 14px;
  background: var(--panel);
}

.coach {
  display: flex;
  flex-direction: column;
  align-items: stretch;
  gap: 0.75rem;
  padding-top: 0.25rem;
}

.coach .lesson {
  padding-bottom: 0.75rem;
  border-bottom: 1px solid var(--edge);
  font-size: 0.875rem;
  color: var(--dim);
}

.hints { display: grid; margin-top: auto; }
.hints.is-open p { margin-bottom: 0.6rem; color: var(--lamp); }
.hints.is-off p { margin-bottom: 0.4rem; font-size: 0.8rem; color: var(--dim); }
.coach p { margin: 0; line-height: 1.45; }

.trial { display: grid; font-size: 0.875rem; color: var(--lamp); }
.trial:focus, .marks:focus { outline: none; }
.trial.is-open { gap: 0.4rem; padding: 0.45rem; border: 1px dashed var(--lamp); border-radius: 12px; }
.orders { display: flex; flex-wrap: wrap; gap: 0.3rem; }
.orders button { flex: 1 1 auto; padding-inline: 0.4rem; }

@media (min-width: 52.01rem) {
  #read-on { flex-basis: 100%; }
}

.marks { display: flex; flex-wrap: wrap; align-items: center; gap: 0.3rem; font-size: 0.875rem; }
.marks p { flex: 1 1 12rem; color: var(--lamp); }

/* With nothing to say, these take no room. They aren't hidden, since a screen reader is listening. */
.trial:not(:has(button)), .marks:has(p:empty) { position: absolute; }

.sum {
  grid-column: 1 / -1;
  display: grid;
  grid-template-columns: repeat(3, minmax(0, 7.25rem) auto) minmax(0, 7.25rem);
  justify-content: space-between;
  padding-bottom: 0.6rem;
  border-bottom: 1px solid var(--edge);
}

.sum > span { align-self: center; padding: 0 0.15rem 1.3rem; font-size: 1.4rem; color: var(--dim); }
.sum figure { margin: 0; }
.sum figcaption { margin-top: 0.2rem; font-size: 0.8rem; text-align: center; color: var(--dim); }

/* It keeps its height whether or not anything is lit, so that the buttons under it stay put. */
#lit-line {
  display: none;
  grid-template-columns: 3.3rem repeat(7, minmax(0, 1fr));
  align-items: center;
  height: 4rem;
}

#lit-line canvas { width: 2.4rem; max-width: 100%; margin-inline: auto; }
#lit-line button { display: block; height: 100%; padding: 0; }
#lit-line figure { margin: 0; padding-inline-end: 0.3rem; border-inline-end: 1px solid var(--edge); }
#lit-line figcaption, #lit-line p { margin: 0; text-align: center; color: var(--dim); }
#lit-line p { grid-column: 1 / -1; font-size: 0.875rem; }

/* The wall */

.easel { display: flex; flex-direction: column; align-items: center; gap: 0.25rem; }
.easel > header { display: flex; align-items: center; gap: 0.25rem; width: 100%; }
.easel > header h2 { margin-inline-end: auto; }

#wall { width: auto; max-width: 100%; max-height: max(20rem, 100dvh - 21.5rem); cursor: pointer; }
#wall.movable { cursor: grab; touch-action: none; }

.whereabouts {
  display: flex;
  align-items: center;
  justify-content: center;
  gap: 0.5rem;
  min-height: 2.6rem;
}

.whereabouts p { margin: 0; font-size: 0.875rem; line-height: 1.3; color: var(--dim); }
.moves { flex: none; display: flex; justify-content: end; gap: 0.25rem; }

/* It's as wide with either label, so that a press moves nothing. */
#mark-place { min-width: 6.75rem; }

/* Three buttons in a row would leave no room for the words. */
@media (max-width: 76rem) {
  .moves { flex-wrap: wrap; max-width: 11.5rem; }
}

.paints { display: grid; grid-template-columns: repeat(8, minmax(0, 3.4rem)); gap: 0.25rem; }

.paints button {
  position: relative;
  display: block;
  padding: 0.15rem;
  text-align: center;
  transition: translate 0.1s;
}

.paints button:hover { translate: 0 -2px; }
.paints small { display: block; font-size: 0.7rem; color: var(--dim); }

.paints kbd {
  position: absolute;
  inset: 0.35rem auto auto 0.45rem;
  padding: 0;
  min-width: 0;
  border: 0;
  box-shadow: none;
  background: none;
  font: 700 0.65rem / 1 var(--font-sans);
  color: var(--night);
}

@media (hover: none) {
  .paints kbd { display: none; }
}

.eraser {
  display: grid;
  place-items: center;
  aspect-ratio: 1;
  border: 1px dashed var(--dim);
  border-radius: 12%;
  scale: 0.92;
}

/* A solved wall */

#wall.solved { cursor: default; animation: shine 1.6s ease-out; }

.finale {
  align-self: center;
  display: grid;
  gap: 1rem;
  padding: 1.5rem 1rem;
  animation: rise 0.6s ease-out;
}

.finale p { margin: 0; max-width: 30rem; color: var(--dim); }
.finale h2 { font: italic 500 clamp(2.2rem, 5vw, 3.6rem) / 1.05 var(--font-heading); }

.finale .eyebrow {
  font-size: 0.8rem;
  letter-spacing: 0.12em;
  text-transform: uppercase;
  color: var(--good);
}

.trick {
  display: grid;
  gap: 0.75rem;
  justify-items: start;
  margin-top: 1rem;
  padding-top: 1.5rem;
  border-top: 1px solid var(--edge);
}

@keyframes shine { 25% { filter: brightness(1.25) drop-shadow(0 0 2rem rgb(255 244 220 / 0.5)); } }
@keyframes rise { from { opacity: 0; translate: 0 0.75rem; } }

@media (prefers-reduced-motion: reduce) {
  #wall.solved, .finale { animation: none; }
}

/* It's sticky, so that the end of the page can be scrolled clear of it. */
.save-warning {
  position: sticky;
  bottom: 1rem;
  display: flex;
  align-items: center;
  gap: 1rem;
  width: fit-content;
  margin: 0.75rem auto 0;
  padding: 0.5rem 1rem;
  border: 1px solid var(--bad);
  border-radius: 12px;
  background: var(--panel);
}

.save-warning p { margin: 0; color: var(--bad); }
.save-warning button { flex: none; }

/* Beside the wall, it covers none of the paints. */
@media (min-width: 52.01rem) {
  .save-warning { margin-inline-start: 46%; font-size: 0.875rem; }
}

/* Dialogs */

dialog {
  width: 46rem;
  max-width: calc(100vw - 1.5rem);
  color: var(--chalk);
  background: var(--panel);
  border: 1px solid var(--edge);
}

dialog > header { display: flex; align-items: center; justify-content: space-between; }
dialog h2 { font: 500 1.5rem var(--font-heading); }
dialog h3 { font: 500 1.15rem var(--font-heading); }

.gallery p { color: var(--dim); }

.exhibits, .unfinished {
  display: grid;
  grid-template-columns: repeat(auto-fill, minmax(6rem, 1fr));
  gap: 0.6rem;
  padding: 0;
  list-style: none;
}

.exhibits li, .unfinished li { margin: 0; }

.exhibit, .unfinished button {
  display: grid;
  gap: 0.4rem;
  width: 100%;
  padding: 0.6rem 0.5rem 0.4rem;
  border: 2px solid transparent;
  border-radius: 12px;
  background: #2b2737;
  font-size: 0.8rem;
  text-align: center;
  color: var(--dim);
}

.exhibit:hover, .unfinished button:hover { border-color: var(--dim); }
.gallery button[aria-current="true"] { border-color: var(--chalk); }
.exhibit canvas { height: 5rem; object-fit: contain; }
.exhibit b { display: block; color: var(--chalk); }

.unfinished { grid-template-columns: repeat(auto-fill, minmax(13rem, 1fr)); gap: 0.4rem; }
.unfinished button { justify-content: start; gap: 0; padding: 0.45rem 0.75rem; text-align: start; }
.unfinished b { font-size: 0.875rem; font-weight: 500; color: var(--chalk); }
.unfinished small { font-size: inherit; }

dialog.confirm { width: 28rem; }
dialog.confirm h2 { margin-bottom: 1rem; }

dialog.stare { width: 36rem; }

/* Nothing may move at the edge of a stare. */
dialog.stare::backdrop { background: var(--night); }

.stare canvas { max-height: max(12rem, 100dvh - 16rem); object-fit: contain; }

.stare footer {
  display: flex;
  flex-wrap: nowrap;
  align-items: center;
  gap: 1rem;
  min-height: 3.5rem;
}

.stare footer p { flex: 1; margin: 0; font-size: 0.9rem; color: var(--dim); }
.stare footer button { flex: none; min-width: 5rem; }

.help { line-height: 1.5; }

.help .sum {
  grid-template-columns: repeat(3, minmax(0, 7rem) auto) minmax(0, 7rem);
  justify-content: center;
  padding: 0.75rem 0;
  border: 0;
  border-radius: 12px;
  background: var(--night);
}

.help .sum canvas { width: 3.5rem; margin-inline: auto; }
.help li + li { margin-top: 0.4rem; }

/* On a short laptop screen, everything shrinks so that the whole chart is in view. */
@media (min-width: 52.01rem) and (max-height: 46rem) {
  .masthead { min-height: 3rem; }
  .glances { padding-block: 0.25rem; }
  .glance canvas { width: 2.9rem; }

  .desk {
    grid-template-columns: clamp(16rem, 106dvh - 22.5rem, 60%) minmax(0, 1fr);
    gap: 0.4rem 1.1rem;
    padding-block: 0.6rem;
  }

  .desk .sum {
    grid-template-columns: repeat(3, minmax(0, 5.9rem) auto) minmax(0, 5.9rem);
    padding-bottom: 0.3rem;
  }

  #wall { max-height: max(17rem, 100dvh - 19rem); }
  .whereabouts p { font-size: 0.8rem; line-height: 1.15; }
}

/* Narrow screens */

@media (max-width: 64rem) {
  .masthead { flex-wrap: wrap; gap: 0 0.25rem; padding-block: 0.4rem 0.6rem; }
  .masthead h1 { flex: 1; font-size: clamp(1.15rem, 5.4vw, 1.6rem); }
  .masthead p { order: 1; flex-basis: 100%; margin: 0; }
}

/* One column, with the chart's lit line and a trial's buttons as near to the wall as they can be. */
@media (max-width: 52rem) {
  .page { max-width: 34rem; padding-inline: 0.6rem; }
  main { display: flex; flex-direction: column; gap: 0.4rem; }
  .easel, .coach { display: contents; }
  #wall { align-self: center; max-height: max(17rem, 40dvh); }
  .glance canvas { width: 2.75rem; }
  .glances { padding-block: 0.35rem; }
  .glances li { min-width: 5.6rem; }
  .whereabouts { min-height: 3.4rem; }
  .paints { order: 1; justify-content: center; }
  .paints small { font-size: 0.6rem; }
  .desk { display: flex; flex-direction: column; gap: 0.5rem; padding: 0.6rem; }
  #lit-line { display: grid; order: -4; }
  .trial, .marks { order: -3; }
  .trial.is-open { padding: 0.35rem; }
  .trial p { line-height: 1.3; }
  .desk .sum { order: -2; }
  .sum > span { font-size: 1rem; }
  .desk figcaption { font-size: 0.7rem; white-space: nowrap; }
  #advice { order: -1; min-height: 4.35em; font-size: 0.875rem; }
  .coach .lesson { order: 1; padding: 0; border: 0; }
  .finale { padding-block: 0.5rem; }
}

/* A short phone gives up the tagline, so that those are in view with the whole wall. */
@media (max-width: 52rem) and (max-height: 46rem) {
  .masthead { min-height: 0; padding-block: 0.25rem; }
  .masthead p { display: none; }
}
