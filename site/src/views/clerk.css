.clerk {
  position: sticky;
  bottom: 0;
  z-index: 2;
  display: flex;
  flex-wrap: wrap;
  align-items: center;
  gap: 0.4rem 0.8rem;
  max-height: var(--clerk-room);
  overflow-y: auto;
  margin: 1.5rem calc(-1 * var(--margin)) 0;
  padding: 0.5rem var(--margin);
  border-top: 3px double var(--gold);
  background: var(--ink);
  color: var(--paper);
  box-shadow: 0 -0.2rem 0.8rem #0003;
  transition: background-color 0.3s;
}

.clerk.ready { background: #1f4630; }
.clerk.short-handed { background: #754a00; }
.clerk.impossible { background: #741c12; }
.verdict { flex: 1 1 14rem; line-height: 1.3; overflow-wrap: anywhere; }
strong { font-size: 1.08rem; }
p { color: #eadfc5; font-size: 0.95rem; }
a { color: var(--gold); }

.seal {
  display: grid;
  place-items: center;
  width: 2.6rem;
  height: 2.6rem;
  border: 1px dashed var(--gold);
  border-radius: 50%;
  color: var(--gold);
  font-size: 1.15rem;
}

.short-handed .seal { border: 0; background: var(--gold); color: var(--ink); }

.ready .seal {
  border: 0;
  border-radius: 48% 52% 45% 55% / 54% 46% 53% 47%;
  background: radial-gradient(circle, #b93826 50%, #7a1c10 54%, #c2432f 64%, #8f2416);
  box-shadow: 0 2px 4px #0008;
  scale: 1.15;
  animation: stamp 0.35s ease-in;
}

@keyframes stamp { from { scale: 2.6; rotate: -25deg; opacity: 0; } }

/* The seal comes down from outside the note, which is then too short to need scrolling. */
@media (width >= 40rem) and (height >= 36rem) {
  .clerk.ready { overflow-y: visible; }
}

.tools { display: flex; flex-wrap: wrap; align-items: center; gap: 0.3rem; }
button { border: 1px solid transparent; background: none; box-shadow: none; color: var(--paper); }
button:enabled:hover { background: #ffffff24; }
button:focus-visible, a:focus-visible { outline-color: var(--gold); }
button:disabled { opacity: 0.4; }
.fill:enabled { background: var(--gold); color: var(--ink); }
.fill:enabled:hover { background: #f4dc9f; }
.fill { border-color: var(--gold); font-weight: 700; }

@media (width < 40rem) {
  .seal { display: none; }
  .tools { width: 100%; }
  .fill { margin-inline-start: auto; }
}

@media (width < 640px) {
  strong { font-size: 0.98rem; }
  p { font-size: 0.86rem; }
}

@media (forced-colors: active) {
  .clerk.short-handed { border-top: 6px dashed; }
  .clerk.impossible { border-top: 6px solid; }
  .ready .seal { border: 3px solid; }
  button:disabled { border: 1px dashed; color: GrayText; opacity: 1; }
}

@media print {
  .clerk, .clerk.ready, .clerk.short-handed, .clerk.impossible { position: static; max-height: none; background: none; box-shadow: none; }
  strong, p { color: var(--ink); }
  .seal, .tools, a { display: none; }
}
