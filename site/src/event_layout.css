nav { display: flex; padding: 3px; border-radius: var(--radius); background: var(--paper) }

nav a {
  display: grid;
  flex: 1;
  place-items: center;
  min-height: 48px;
  padding-inline: 1.1rem;
  border-radius: calc(var(--radius) - 3px);
  color: var(--ink);
  font-weight: 600;
  text-decoration: none;
  white-space: nowrap;
}

nav a[aria-current] { background: white; box-shadow: inset 0 0 0 2px var(--ink) }

@media (width < 40rem) {
  nav { width: 100% }
  nav a { padding-inline: .5rem }
}

@media print { nav { display: none } }
