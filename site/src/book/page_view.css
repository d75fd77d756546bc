.page { margin: 0 0 0.75rem; padding: clamp(0.6rem, 2vw, 1.25rem); background: #d9c49c; }

/* It's given the height that was measured of the whole page, padding and all. There may be thousands,
   so the browser is spared from laying out those that are out of sight. */
.placeholder { box-sizing: border-box; content-visibility: auto; }

h3, p { margin: 0; }

header { display: flex; flex-wrap: wrap; align-items: center; gap: 0.25rem 0.75rem; margin: 0; border-bottom: 1px solid var(--ink); padding-bottom: 0.25rem; }
h3 { flex: 1 1 16rem; font-size: 1.1rem; letter-spacing: 0.03em; }
header button { margin-left: auto; }
.tally { font-style: italic; }

/* Three across makes a table, with the first gap's marks for columns. */
ol { display: grid; grid-template-columns: repeat(auto-fill, minmax(min(16rem, 100%), 1fr)); gap: 1rem; margin: 1rem 0 0; padding: 0; list-style: none; }

.full { border: 0.4rem double #8a6410; background: #ecd590; }
.flourish { display: flex; justify-content: center; align-items: center; gap: 0.5rem; margin-top: 0.75rem; font-size: 1.4rem; font-style: italic; font-weight: bold; color: #9c1620; }

@media (prefers-reduced-motion: no-preference) {
  .flourish { animation: stamp 0.6s ease-out; }
}

@keyframes stamp {
  from { scale: 0.3; rotate: -8deg; opacity: 0; }
}
