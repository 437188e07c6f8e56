svg {
  flex: none;
  width: var(--pattern-size, 3.25rem);
  height: var(--pattern-size, 3.25rem);
  border-radius: 6px;
  background: var(--paper);
  fill: var(--ink);
}

.unknown { background: var(--hatching) }
