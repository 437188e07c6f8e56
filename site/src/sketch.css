.sketch { position: relative; aspect-ratio: 1; container-type: inline-size }

.patch {
  position: absolute;
  display: grid;
  place-items: center;
  margin: 2px;
  overflow: hidden;
  border: 1.5px solid var(--ink);
  border-radius: 6px;
  background-color: var(--paper);
}

.patch a { position: absolute; inset: 0; outline-offset: -4px }
.patch a:hover { box-shadow: inset 0 0 0 2px var(--ink) }
.chosen { border: 3px solid var(--evidence); background-color: var(--evidence-tint) }

.name {
  display: grid;
  padding: .15em .35em;
  border-radius: 4px;
  background: white;
  font-size: clamp(.78rem, 3cqi, 1rem);
  line-height: 1.2;
  overflow-wrap: anywhere;
  text-align: center;
}

/* The dots' spacing goes as one over the square root of the density, as people's does. */
.crowd-empty { --pitch: 71px }
.crowd-sparse { --pitch: 29px }
.crowd-loose { --pitch: 18px }
.crowd-dense { --pitch: 14px }
.crowd-tight { --pitch: 12px }
.crowd-packed { --pitch: 10px }

.crowd-empty, .crowd-sparse, .crowd-loose, .crowd-dense, .crowd-tight, .crowd-packed {
  background:
    radial-gradient(circle, var(--evidence) 3.4px, transparent 4px) center / var(--pitch) var(--pitch)
    var(--evidence-tint);
}

.crowd-unknown { border-style: dashed; background: var(--hatching) }

.cells { position: absolute; inset: 0; display: grid; grid-template: repeat(10, 1fr) / repeat(10, 1fr) }
.cells button { min-width: 0; min-height: 0; height: auto; border: 1px solid #0001; border-radius: 0; opacity: 1 }
.cells button:enabled:hover { background: #17497d33 }
.cells button:enabled[aria-pressed=true] { background: var(--evidence) }
