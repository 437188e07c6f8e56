@import "stet/look";

/* Ink on paper reads best in the sun. Blue is kept for evidence, and red for an implausible claim. */
@palette { color: #17497d; gray: warm; buttons: ink }

:root {
  --font-size: 17px;
  --font-heading: Charter, "Iowan Old Style", Georgia, serif;
  --radius: 10px;
  --spacing: 4.5px;
  --muted-foreground: light-dark(#4d4943, #c4bfb5);
  --primary-text: light-dark(#17497d, #9cc4f0);
  --ink: #1b1916;
  --paper: #f5f2ea;
  --line: #8c867b;
  --evidence: #17497d;
  --evidence-tint: #e4edf7;
  --alarm: #a61b12;
  --hatching: repeating-linear-gradient(135deg, white 0 7px, #b5afa3 7px 8.5px);
}

h1, h2 { font-family: var(--font-heading); overflow-wrap: anywhere }
h1 { font-size: clamp(1.45rem, 4vw, 1.9rem) }
h2 { font-size: 1.3rem }

::placeholder { color: #77726a; font-style: italic }
.badge { font-weight: 600 }
.list small { overflow-wrap: anywhere; white-space: normal }

/* Outdoors, a button has to be big enough for a jostled thumb, and glare washes out a gray fill. */
@media (width < 40rem), (pointer: coarse) {
  :where(main, dialog, .toast) :where(button:not(.plain), .button, input, select) { min-height: 48px }
  :where(main, dialog) :where(button:not(.plain, .ghost), .button) { box-shadow: inset 0 0 0 1.5px var(--ink) }
}

/* A toast's Withdraw button mustn't lie over the links along a phone's bottom edge. */
@media (width < 48rem) { .toasts { --toasts-inset: auto 1rem 4.5rem auto } }

.reading-notices > * { display: flex; align-items: center; justify-content: space-between; gap: .75rem; font-weight: 600 }
.reading-notices [role=alert] { color: var(--alarm) }
.reading-notices button { flex: none }

.sign-in { width: 100%; max-width: 24rem; margin-inline: auto }
.signed-out { visibility: hidden }
.sign-in-again { width: 26rem; border: 0; background: none; box-shadow: none }
.sign-in-again[open] { display: grid; gap: 1rem }
.sign-in-again > .row { order: -1 }
.sign-in-again::backdrop { background: var(--background) }
fieldset[name=code] { display: contents }
