.tick-box { width: 1.15rem; height: 1.15rem; fill: none; overflow: visible; }
.tick-box rect { stroke: currentColor; stroke-width: 1.2; opacity: var(--box-opacity, 0.8); }

.tick-box path {
  stroke: var(--pen);
  stroke-width: 2.6;
  stroke-linecap: round;
  stroke-linejoin: round;
  stroke-dasharray: 1;
  animation: write 0.25s ease-out;
}

@keyframes write { from { stroke-dashoffset: 1; } }
