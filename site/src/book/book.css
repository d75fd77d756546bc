.book {
  display: flex;
  flex-direction: column;
  gap: 0;
  width: min(68rem, 100vw - 1rem);
  max-width: none;
  height: calc(100dvh - 1rem);
  max-height: 60rem;
  margin: auto;
  padding: 0;
  overflow: hidden;
  border: 0;
  border-radius: var(--radius);
  color: var(--ink);
  background: #5b2226;
}

header { flex: none; display: flex; align-items: center; justify-content: space-between; gap: 0.25rem 0.75rem; height: 2.75rem; margin: 0; padding: 0 0.5rem 0 1rem; }
.book > header > * { margin: 0; color: var(--newsprint); }
.book > header button:hover { background: #fff3; }

.pages { flex: 1; min-height: 0; overflow-y: auto; padding: 0 0.5rem; scroll-padding-block: 0.5rem; outline-offset: -2px; outline-color: var(--newsprint); }

.blank { margin: 0 0 0.75rem; padding: 3rem clamp(0.6rem, 2vw, 1.25rem); font-size: 1.1rem; text-align: center; background: #d9c49c; }

.trouble { margin: 0 0 0.75rem; padding: 0.6rem 0.8rem; border-left: 0.2rem solid #b3202a; background: var(--newsprint); }
