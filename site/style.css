@import "stet/look";

@palette { color: #8f2a1e; gray: warm }

/* Sizes are in rem, to follow the browser's font size. But a rule that makes text smaller on a phone
   gives the window's width in px, or a larger font would turn it on and undo the growth. */

/* The page is a sheet of paper on a green table, in the dark too. */
:root {
  --font-sans: "Iowan Old Style", "Palatino Linotype", Palatino, "Liberation Serif", Georgia, serif;
  --font-heading: var(--font-sans);
  --font-size: 1rem;
  --radius: 3px;

  --table: #1b2e28;
  --paper: #f7efdc;
  --paper-light: #fffaee;
  --paper-dark: #eee2c6;
  --rule: #d3c29c;
  --ink: #2b2117;
  --faded-ink: #736548;
  --pen: #1f3f77;
  --red-ink: #9c2a1c;
  --green-ink: #2c6140;
  --amber-ink: #86540a;
  --gold: #e6c77e;

  /* The washes go behind whatever is ticked, blamed, or closed for the party's sake. */
  --pen-wash: #dfe5ea;
  --red-wash: #9c2a1c1c;
  --faint-red-wash: #9c2a1c12;

  /* The roll call's cards, for an obstacle that rests on one person or on nobody. */
  --amber-paper: #f8e5b2;
  --amber-rule: #c99a3c;
  --red-paper: #f3dccb;
  --red-rule: #cf9484;

  /* The most of the window that the clerk's note may cover. A longer note scrolls. */
  --clerk-room: 40dvh;
}

@media (width >= 79rem) {
  :root { --clerk-room: min(8rem, 40dvh); }
}

html {
  background: radial-gradient(ellipse at top, #2f4d41, var(--table) 70%) fixed var(--table);

  /* This keeps the focus from going under the names or the clerk's note. */
  scroll-padding-block: 4rem var(--clerk-room);
}

/* Their own controls can't be scrolled out of that padding, and the browser would keep trying. */
html:has(.character > header :focus) { scroll-padding-block-start: 0; }
html:has(.clerk:focus-within) { scroll-padding-block-end: 0; }

body { background: none; color: var(--ink); }
h2, h3, p { margin: 0; }
.toasts { --toasts-inset: 1rem 1rem auto auto; }
.toast, .floating-panel { overflow-wrap: anywhere; }

/* A tooltip lies over other controls, and a click there is meant for them. */
.floating-panel { pointer-events: none; }

/* Each part of the form has a numbered heading, with a line of instructions. */
.part-heading {
  display: flex;
  flex-wrap: wrap;
  align-items: baseline;
  gap: 0 0.9rem;
  padding-bottom: 0.4rem;
  border-bottom: 2px solid var(--ink);

  h2 { font-size: 1.2rem; font-variant: small-caps; letter-spacing: 0.03em; }
  h2 span { color: var(--red-ink); }
  p { color: var(--faded-ink); font-size: 0.95rem; font-style: italic; }
}

/* A button that's printed on the sheet, and how it looks when it's off. */
.paper-button { border: 1px solid var(--rule); background: var(--paper-light); }
.paper-button[aria-disabled="true"] { border-style: dashed; background: none; box-shadow: none; color: var(--faded-ink); font-style: italic; opacity: 1; }

/* The line under an option or a copy button. This face is narrow enough to keep most reasons whole. */
.small-print { color: var(--faded-ink); font: italic 0.77rem / 1.15 "Times New Roman", "Liberation Serif", serif; }

/* A dotted line on which a character's or an obstacle's name is written in pen. */
.name-box {
  border: 0;
  border-bottom: 1px dotted var(--faded-ink);
  border-radius: 0;
  box-shadow: none;
  color: var(--pen);
  font-size: 1.35rem;
  font-style: italic;
  text-align: left;
}

@media (prefers-reduced-motion: reduce) {
  *, ::before, ::after { animation: none !important; transition: none !important; }
}

@media print {
  html { background: none; }
}
