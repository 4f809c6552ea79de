/* The layout estimates the width of its words in this font. */
.chart {
  font: 12px Arial, "Liberation Sans", Helvetica, sans-serif;
  user-select: none;
  --ink: color-mix(in srgb, var(--muted-foreground) 85%, var(--paper));
}

text { fill: var(--muted-foreground); }

.box {
  fill: color-mix(in srgb, var(--foreground) 3.5%, var(--paper));
  stroke: color-mix(in srgb, var(--foreground) 22%, transparent);
  transition: fill 0.25s, stroke 0.25s;
}

.leaf > .box {
  fill: var(--card);
  stroke: color-mix(in srgb, var(--foreground) 38%, transparent);
}

.active > .box {
  fill: color-mix(in srgb, var(--live-wash) 40%, var(--background));
  stroke: var(--live);
  stroke-width: 1.5;
}

.leaf.active > .box {
  fill: var(--live-wash);
  stroke-width: 2.5;
}

.card-edge {
  fill: none;
  stroke: color-mix(in srgb, var(--foreground) 16%, transparent);
}

.heading text {
  fill: var(--foreground);
  font-size: 13.5px;
  font-weight: 700;
}

.active .heading text { fill: var(--live); }

.start { fill: var(--foreground); }

.strip { fill: transparent; }

.heading,
.ready { cursor: pointer; }

.ready .strip,
.heading:hover .strip { fill: color-mix(in srgb, var(--live) 16%, transparent); }

.ready:hover .strip { fill: color-mix(in srgb, var(--live) 32%, transparent); }

.label { font-style: italic; }

.transition .label {
  fill: var(--foreground);
  font-style: normal;
}

.faulty .label { fill: var(--fault); }
.line.faulty .strip { fill: var(--fault-wash); }

.overridden text {
  opacity: 0.6;
  text-decoration: line-through;
}

.wire {
  fill: var(--ink);
  pointer-events: none;
}

.track {
  fill: none;
  stroke: var(--ink);
  stroke-width: 1.25;
}

.wire.faulty {
  --ink: var(--fault);
  stroke-dasharray: 4 3;
}

.pointed { --ink: var(--foreground); }
.taken { --ink: var(--live); }

:is(.pointed, .taken) .track { stroke-width: 2.5; }

@media (prefers-reduced-motion: no-preference) {
  .taken .track { animation: current 0.3s linear 3; }
}

@keyframes current {
  from { stroke-dasharray: 8 6; stroke-dashoffset: 14; }
  to { stroke-dasharray: 8 6; stroke-dashoffset: 0; }
}
