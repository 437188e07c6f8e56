.events { display: grid; gap: 1rem; padding: 0; list-style: none }

.events a {
  --bar-height: 1.75rem;
  --range-size: 1.75rem;
  display: grid;
  gap: .75rem;
  padding: 1.25rem;
  border: 1.5px solid var(--line);
  border-radius: var(--radius);
  color: inherit;
  text-decoration: none;
}

.events a:hover { border-color: var(--ink) }
.peak-label { margin: 0 }
