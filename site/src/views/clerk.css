.clerk {
  position: sticky;
  bottom: 0.6rem;
  z-index: 2;
  display: flex;
  flex-wrap: wrap;
  align-items: center;
  gap: 0.4rem 0.8rem;
  margin-top: 1.5rem;
  padding: 0.5rem 0.9rem;
  border: 1px solid #e6c77e66;
  border-radius: 5px;
  background: var(--ink);
  color: var(--paper);
  box-shadow: 0 0.3rem 1.2rem #0007;
  transition: background-color 0.3s;
}

.clerk.ready { background: #1f4630; }
.clerk.impossible { background: #741c12; }
.verdict { flex: 1 1 14rem; line-height: 1.3; overflow-wrap: anywhere; }
strong { font-size: 1.08rem; }
p { color: #eadfc5; font-size: 0.95rem; }
a { color: var(--gold); }

.seal {
  display: grid;
  place-items: center;
  width: 2.6rem;
  height: 2.6rem;
  border: 1px dashed var(--gold);
  border-radius: 50%;
  color: var(--gold);
  font-size: 1.15rem;
}

.ready .seal {
  border: 0;
  border-radius: 48% 52% 45% 55% / 54% 46% 53% 47%;
  background: radial-gradient(circle, #b93826 50%, #7a1c10 54%, #c2432f 64%, #8f2416);
  box-shadow: 0 2px 4px #0008;
  scale: 1.15;
  animation: stamp 0.35s ease-in;
}

@keyframes stamp { from { scale: 2.6; rotate: -25deg; opacity: 0; } }

.tools { display: flex; flex-wrap: wrap; align-items: center; gap: 0.3rem; }
button { border: 1px solid transparent; background: none; box-shadow: none; color: var(--paper); }
button:enabled:hover { background: #ffffff24; }
button:focus-visible, a:focus-visible { outline-color: var(--gold); }
button:disabled { opacity: 0.4; }
.fill:enabled { background: var(--gold); color: var(--ink); }
.fill:enabled:hover { background: #f4dc9f; }
.fill { border-color: var(--gold); font-weight: 700; }
