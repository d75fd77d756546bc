.book {
  display: flex;
  flex-direction: column;
  gap: 0;
  width: min(68rem, 100vw - 1rem);
  max-width: none;
  height: calc(100dvh - 1rem);
  max-height: 60rem;
  margin: auto;
  padding: 0;
  overflow: hidden;
  border: 0;
  border-radius: var(--radius);
  color: var(--ink);
  background: #5b2226;
}

header { display: flex; align-items: center; gap: 0.25rem 0.75rem; margin: 0; }
h2, h3, p { margin: 0; }

.book > header { flex: none; justify-content: space-between; height: 2.75rem; padding: 0 0.5rem 0 1rem; }
.book > header > * { margin: 0; color: var(--newsprint); }
.book > header button:hover { background: #fff3; }

.pages { flex: 1; min-height: 0; overflow-y: auto; padding: 0 0.5rem; scroll-padding-block: 0.5rem; outline-offset: -2px; outline-color: var(--newsprint); }

.page, .blank { margin: 0 0 0.75rem; padding: clamp(0.6rem, 2vw, 1.25rem); background: #d9c49c; }
.page:not(:has(ol)) { box-sizing: border-box; content-visibility: auto; }
.blank { padding-block: 3rem; font-size: 1.1rem; text-align: center; }

.trouble { margin-bottom: 0.75rem; padding: 0.6rem 0.8rem; border-left: 0.2rem solid #b3202a; background: var(--newsprint); }

.page header { flex-wrap: wrap; border-bottom: 1px solid var(--ink); padding-bottom: 0.25rem; }
.page h3 { flex: 1 1 16rem; font-size: 1.1rem; letter-spacing: 0.03em; }
.page header button { margin-left: auto; }
.tally { font-style: italic; }

/* Three across makes a table, with the first gap's marks for columns. */
ol { display: grid; grid-template-columns: repeat(auto-fill, minmax(min(16rem, 100%), 1fr)); gap: 1rem; margin: 1rem 0 0; padding: 0; list-style: none; }
li { margin: 0; text-align: center; }

.banner { font-size: 1.1rem; font-weight: bold; line-height: 1.15; }
.opening { display: block; font-size: 0.8em; }
.ink-semicolon { color: #1546c4; }
.ink-exclamation { color: #c01626; }

.wanted { display: grid; align-content: center; padding: 0.5rem; border: 1px dashed #6b5636; color: #54432a; }
.wanted small { font-style: italic; color: inherit; }
.wanted .banner { font-size: 0.95rem; }

/* It's cut with scissors, so no edge is quite straight, and held down by a strip of tape. */
.filled { position: relative; rotate: -0.8deg; filter: drop-shadow(1px 2px 2px #0006); }
.filled:nth-child(even) { rotate: 0.7deg; }
.filled::after { content: ""; position: absolute; top: -0.4rem; left: calc(50% - 2rem); width: 4rem; height: 0.9rem; rotate: -2deg; background: #fff6c999; }

.clipping {
  display: grid;
  gap: 0.35rem;
  margin: 0;
  padding: 0.9rem 0.75rem 0.6rem;
  background: var(--newsprint);
  clip-path: polygon(0.5% 1.5%, 31% 0, 32% 1.2%, 70% 0.3%, 100% 1.4%, 99% 46%, 100% 47%, 99.2% 99%, 63% 100%, 62% 98.8%, 24% 100%, 0 98.6%, 1% 58%, 0 57%);
}

canvas { width: 100%; aspect-ratio: 106 / 51; }

figcaption { font-size: 0.9rem; line-height: 1.25; color: inherit; }
figcaption a { display: inline-block; padding: 0.25rem; font-size: 0.8rem; }
figcaption .row { justify-content: center; margin: 0.25rem 0 0.15rem; }
figcaption button { border: 1px solid var(--ink); }

.full { border: 0.4rem double #8a6410; background: #ecd590; }
.flourish { display: flex; justify-content: center; align-items: center; gap: 0.5rem; margin-top: 0.75rem; font-size: 1.4rem; font-style: italic; font-weight: bold; color: #9c1620; }

@media (prefers-reduced-motion: no-preference) {
  .flourish { animation: stamp 0.6s ease-out; }
}

@keyframes stamp {
  from { scale: 0.3; rotate: -8deg; opacity: 0; }
}
