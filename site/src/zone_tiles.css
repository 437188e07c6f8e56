.zones { display: grid; gap: .5rem; padding: 0; list-style: none }

.tile {
  display: flex;
  align-items: center;
  gap: .8rem;
  padding: .6rem .8rem .6rem .6rem;
  border: 1.5px solid var(--line);
  border-radius: var(--radius);
  color: var(--ink);
  text-decoration: none;
}

a.tile:hover { border-color: var(--ink); background: var(--evidence-tint) }

.facts { display: grid; flex: 1; grid-template-columns: 1fr auto; gap: .1rem .5rem; line-height: 1.3 }
.facts > * { overflow-wrap: anywhere }
.people { font-variant-numeric: tabular-nums }
.evidence { grid-column: 1 / -1; color: var(--muted-foreground); font-size: .88rem }

.life { display: flex; grid-column: 1 / -1; height: 4px; margin-top: .15rem; background: var(--evidence-tint) }
.life span { background: var(--evidence) }
