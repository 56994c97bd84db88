.tick-box { width: 1.15rem; height: 1.15rem; fill: none; overflow: visible; }
.tick-box rect { stroke: currentColor; stroke-width: 1.2; opacity: var(--box-opacity, 0.8); }

.tick-box path {
  stroke: var(--pen);
  stroke-width: 2.6;
  stroke-linecap: round;
  stroke-linejoin: round;
  stroke-dasharray: 1;
  animation: write 0.25s ease-out;
}

@keyframes write { from { stroke-dashoffset: 1; } }

.arms {
  display: inline-grid;
  flex: none;
  place-items: center;
  width: 1.9em;
  color: var(--faded-ink);
  font-size: var(--arms-size, 1.15rem);
  line-height: 1;
}

.shield { grid-area: 1 / 1; width: 100%; stroke: var(--faded-ink); stroke-width: 2; stroke-dasharray: 5 5; }
.charge { grid-area: 1 / 1; margin-bottom: 0.25em; }
.arms[data-calling] { color: #fbeecb; }
.arms[data-calling] .shield { stroke: var(--ink); stroke-dasharray: none; }

.stamp {
  flex: none;
  padding: 0.1em 0.4em;
  border: 3px double var(--red-ink);
  border-radius: 4px;
  color: var(--red-ink);
  font-size: var(--stamp-size, 0.6rem);
  font-weight: 700;
  letter-spacing: 0.1em;
  line-height: 1.2;
  text-transform: uppercase;
  rotate: -8deg;
  animation: thump 0.18s ease-in;
}

@keyframes thump { from { scale: 2.2; opacity: 0; } }

@media (forced-colors: active) {
  .tick-box rect { stroke-dasharray: var(--box-dashes, none); opacity: 1; }
  .tick-box path { stroke: currentColor; }
  .shield path { fill: none; stroke: currentColor; stroke-width: 4; }
}
