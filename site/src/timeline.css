.timeline { display: grid; padding-left: 3.75rem; font-size: .8rem; print-color-adjust: exact }

.chart { position: relative; height: 15rem }
.chart > *, .chart span { position: absolute }

svg { width: 100%; height: 100%; fill: var(--evidence); shape-rendering: crispEdges }
.implausible { fill: var(--alarm) }
.unjudged { fill: var(--line) }

.period { z-index: 1; inset-block: -.5rem 0; border: 2px dashed var(--ink); border-bottom: 0 }
.key { margin: .5rem 0 0; color: var(--muted-foreground) }

.level { inset-inline: 0; border-top: 1px solid var(--border) }
.level span { right: calc(100% + .5rem); translate: 0 -50%; color: var(--muted-foreground) }

.claim { inset-inline: 0; border-top: 2px solid var(--ink); box-shadow: 0 0 0 1px white }
.claim span { padding-inline: .4rem; border-radius: 4px; translate: 0 -50%; background: var(--ink); color: white }
.cursor { inset-block: 0; width: 2px; margin-left: -1px; background: var(--ink); box-shadow: 0 0 0 1px white }

input { width: 100%; min-height: 44px }
.ends { display: flex; justify-content: space-between; color: var(--muted-foreground) }

@media print { input { display: none } }
