.statement { padding-left: 1.25rem; border-left: 4px solid var(--evidence) }
.statement.unjudged { border-color: var(--line) }
.statement p { margin: 0 0 .75rem; font: clamp(1.1rem, 2.2vw, 1.35rem) / 1.45 var(--font-heading) }

.bands { display: grid; grid-template-columns: repeat(auto-fit, minmax(6rem, 1fr)); gap: 1rem; padding: 0 }
.bands li { --pattern-size: 5rem; display: grid; justify-items: center; font-size: .88rem }

@media print { button { display: none } }
