@import "stet/look";

/* The build works out the page's colors from this one. Each screen's own rules are beside its file. */
@palette { color: #1f4e8c; gray: warm }

:root {
  --font-heading: "Iowan Old Style", Palatino, Charter, Georgia, serif;
  --font-size: 16px;
  --radius: 0.625rem;
  --background: light-dark(#fbf8f2, #171513);

  /* Copper marks a seat that's being kept, and green marks the reader's own. */
  --copper: light-dark(#a8501c, #f0a36e);
  --copper-wash: light-dark(#fbe9da, #3d2616);
  --own-seat: light-dark(#1c7a4a, #5fd39a);
  --wood: light-dark(#f1e6d2, #332c22);
}

h1, h2, h3, td, li { overflow-wrap: anywhere }
h2 { font: 700 1.4rem/1.25 var(--font-heading) }
.flow > section { border-top: 1px solid var(--border); padding-top: 1.25rem }
.flow > section > h2 { margin-bottom: 0.75rem }
.badge.kept { background: var(--copper-wash); color: var(--copper) }
.plain-list { margin: 0; padding: 0; list-style: none }

.sign-in { width: 100%; max-width: 24rem; margin-inline: auto }
.brand { line-height: 1.1; white-space: normal }
@media (max-width: 28rem) { .shell > header, .shell > header :is(.brand, button) { font-size: 0.875rem } }
.sign-in button { width: 100% }
.narrow-form { max-width: 28rem }
.signed-out { visibility: hidden }
.sign-in-again { width: 26rem; border: 0; background: none; box-shadow: none }
.sign-in-again[open] { display: grid; gap: 1rem }
.sign-in-again > .row { order: -1 }
.sign-in-again::backdrop { background: var(--background) }
dialog.sign-in-dialog { width: 24rem; padding: 0; border: 0 }
fieldset[name=code] { display: contents }
