.check-next { display: grid; gap: 2px; border-radius: var(--radius); overflow: hidden }

.suggestion {
  display: flex;
  flex-wrap: wrap;
  align-items: center;
  justify-content: space-between;
  gap: .6rem 1rem;
  padding: .9rem 1rem;
  background: var(--evidence-tint);
}

h2, p { margin: 0 }
.buttons { display: flex; gap: .5rem }
.buttons > * { flex: 1; min-height: 52px; padding-inline: 1.25rem; font-size: 1rem; white-space: nowrap }
.buttons button { background: white; box-shadow: inset 0 0 0 1.5px var(--ink) }
.buttons button[aria-pressed=true] { background: var(--evidence); box-shadow: none; color: white }

@media (width < 40rem) { .buttons { width: 100% } }
