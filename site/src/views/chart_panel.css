.canvas {
  flex: 1;
  min-height: 0;
  background: var(--paper);
}

.canvas :global(:is(.zoomable, .zoomable-frame)) {
  border: 0;
  border-radius: 0;
  background: none;
  outline-offset: -2px;
}

.canvas[inert] > :global(*) {
  opacity: 0.5;
  transition: opacity 0.2s 0.4s;
}
