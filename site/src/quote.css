.statement { padding-left: 1.25rem; border-left: 4px solid var(--evidence) }
.statement.unjudged { border-color: var(--line) }
.statement p { margin: 0 0 .75rem; font: clamp(1.1rem, 2.2vw, 1.35rem) / 1.45 var(--font-heading) }
.statement small { display: block; margin-bottom: .75rem; color: var(--muted-foreground) }

@media print { button { display: none } }
