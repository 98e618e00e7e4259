@import "stet/look";

@palette { color: #ffc46b; gray: cool }

:root {
  --font-heading: "Iowan Old Style", "Palatino Linotype", Palatino, Georgia, "Liberation Serif", serif;
  --radius: 10px;
  --night: #15131c;
  --panel: #1f1c29;
  --edge: #363145;
  --chalk: #f7f2e8;
  --dim: #aca5bb;
  --lamp: #ffc46b;
  --good: #7fe0a0;
  --bad: #ff8f86;
}

body {
  color: var(--chalk);
  background: radial-gradient(70rem 36rem at 25% 0, #28213a, transparent) no-repeat var(--night);
}

canvas { display: block; width: 100%; }

.page { max-width: 76rem; margin-inline: auto; padding: 0 1.25rem 1rem; }

.masthead { display: flex; align-items: center; gap: 0.5rem; min-height: 3.5rem; }
.masthead h1 { margin: 0 auto 0 0; font-size: 1.6rem; font-weight: 500; }

/* The title's last word has a ghost of its own. */
.masthead em { color: #ff7d74; text-shadow: 0.14em 0.08em 0.12em rgb(84 216 226 / 0.55); }

main { display: grid; grid-template-columns: minmax(0, 1fr) minmax(0, 1.15fr); gap: 0.75rem 1.75rem; }

h2 { margin: 0; font-size: 1.15rem; font-weight: 500; }

/* The wall */

.easel { display: flex; flex-direction: column; align-items: center; gap: 0.25rem; }
.easel > header { display: flex; align-items: center; gap: 0.25rem; width: 100%; }
.easel > header h2 { margin-inline-end: auto; }

#wall { width: auto; max-width: 100%; max-height: max(20rem, 100dvh - 23rem); cursor: pointer; }

.paints { display: grid; grid-template-columns: repeat(8, minmax(0, 3.4rem)); gap: 0.25rem; }
.paints button { display: block; padding: 0.15rem; text-align: center; transition: translate 0.1s; }
.paints button:hover { translate: 0 -2px; }
.paints small { display: block; font-size: 0.7rem; color: var(--dim); }

.eraser {
  display: grid;
  place-items: center;
  aspect-ratio: 1;
  border: 1px dashed var(--dim);
  border-radius: 12%;
  scale: 0.92;
}
