.heading { display: flex; align-items: center; gap: 1rem }
.heading a { flex: none; width: 56px; height: 56px }

.patterns { --pattern-size: 8rem; display: grid; grid-template-columns: repeat(3, 1fr); gap: .6rem }

.patterns button {
  display: grid;
  justify-items: center;
  gap: 0;
  padding: .6rem .25rem .5rem;
  border: 2px solid var(--ink);
  border-radius: var(--radius);
  line-height: 1.25;
  text-align: center;
}

.patterns button:hover { background: var(--evidence-tint) }
.patterns strong { margin-top: .3rem; font-size: 1.2rem }
.patterns small { color: var(--ink); font-size: .8rem }

/* All six fit a phone's screen, so nobody has to scroll with a thumb that might record one. */
@media (width < 40rem) {
  .patterns { --pattern-size: clamp(4rem, 33dvh - 155px, 8rem); grid-template-columns: 1fr 1fr }
}
