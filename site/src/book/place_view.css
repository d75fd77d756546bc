li { margin: 0; text-align: center; }
p { margin: 0; }

.banner { font-size: 1.1rem; font-weight: bold; line-height: 1.15; }
.opening { display: block; font-size: 0.8em; }
.ink-semicolon { color: #1546c4; }
.ink-exclamation { color: #c01626; }

.wanted { display: grid; align-content: center; padding: 0.5rem; border: 1px dashed #6b5636; color: #54432a; }
.wanted small { font-style: italic; color: inherit; }
.wanted .banner { font-size: 0.95rem; }

/* It's cut with scissors, so no edge is quite straight, and held down by a strip of tape. */
.filled { position: relative; rotate: -0.8deg; filter: drop-shadow(1px 2px 2px #0006); }
.filled:nth-child(even) { rotate: 0.7deg; }
.filled::after { content: ""; position: absolute; top: -0.4rem; left: calc(50% - 2rem); width: 4rem; height: 0.9rem; rotate: -2deg; background: #fff6c999; }

.clipping {
  display: grid;
  gap: 0.35rem;
  margin: 0;
  padding: 0.9rem 0.75rem 0.6rem;
  background: var(--newsprint);
  clip-path: polygon(0.5% 1.5%, 31% 0, 32% 1.2%, 70% 0.3%, 100% 1.4%, 99% 46%, 100% 47%, 99.2% 99%, 63% 100%, 62% 98.8%, 24% 100%, 0 98.6%, 1% 58%, 0 57%);
}

figcaption { font-size: 0.9rem; line-height: 1.25; color: inherit; }
figcaption a { display: inline-block; padding: 0.25rem; font-size: 0.8rem; }
figcaption .row { justify-content: center; margin: 0.25rem 0 0.15rem; }
figcaption button { border: 1px solid var(--ink); }
