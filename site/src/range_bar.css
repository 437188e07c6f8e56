.finding { --claim: var(--ink); display: grid; gap: .5rem }
.implausible { --claim: var(--alarm) }

.words { display: flex; flex-wrap: wrap; align-items: baseline; justify-content: space-between; gap: 0 2rem }
.words p { margin: 0 }

.range {
  color: var(--evidence);
  font-size: var(--range-size, clamp(2rem, 5vw, 3.25rem));
  font-variant-numeric: tabular-nums;
  letter-spacing: -.02em;
  line-height: 1.15;
}

.verdict strong { color: var(--claim); font-size: 1.25rem }

.drawing { padding-block: 2.5rem 1.75rem; print-color-adjust: exact }

.track {
  position: relative;
  height: var(--bar-height, 4rem);
  border-radius: 4px;
  background: var(--paper);
  box-shadow: inset 0 0 0 1.5px var(--line);
}

.track > * { position: absolute }
.bar { inset-block: 0; min-width: 2px; border-radius: 4px; background: var(--evidence) }
.unjudged .bar { background: var(--line) }
.unjudged .range { color: var(--muted-foreground) }

.claim {
  inset-block: -.6rem -.25rem;
  width: 4px;
  margin-left: -2px;
  background: var(--claim);
  box-shadow: 0 0 0 2px white;
}

.claim-label {
  bottom: calc(100% + .5rem);
  padding: .15rem .6rem;
  border-radius: 4px;
  background: var(--claim);
  color: white;
  font-weight: 700;
  white-space: nowrap;
}

.tick { top: calc(100% + .35rem); translate: -50%; color: var(--muted-foreground); font-size: .8rem }
.tick.zero { translate: none }

@media (prefers-reduced-motion: no-preference) { .bar { transition: left .4s, width .4s } }
