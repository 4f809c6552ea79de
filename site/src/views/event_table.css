header label,
.legend {
  display: flex;
  gap: 0.375rem;
  align-items: center;
  color: var(--muted-foreground);
  font-size: 0.75rem;
}

.legend {
  margin-inline-end: 0.75rem;
  font-style: italic;
}

.matrix {
  flex: 1;
  min-height: 0;
  max-height: 100dvh;
  margin: 0;
  padding: 0;
  border: 0;
  border-radius: 0;
}

.matrix :global(:is(th, td)) {
  height: 1.5rem;
  padding: 0;
  border-inline-end: 1px solid var(--border);
  font-size: 0.75rem;
  white-space: nowrap;
}

.matrix :global(th) {
  padding: 0 0.5rem;
  background: var(--paper);
  color: var(--foreground);
  font-weight: 600;
}

.matrix :global(th:first-child) { padding-inline: 14px; }

.matrix :global(tr:has(.active:not(.parent))) { --row-background: var(--live-wash); }

.state-name,
.cell {
  display: flex;
  gap: 0.25rem;
  align-items: center;
  justify-content: start;
  width: 100%;
  height: 1.5rem;
  min-height: 0;
  padding: 0 0.5rem;
  border-radius: 0;
  white-space: nowrap;
}

.state-name { font-weight: 500; }
.parent { font-weight: 700; }

.active {
  box-shadow: inset 3px 0 var(--live);
  color: var(--live);
}

.cell span {
  overflow: hidden;
  text-overflow: ellipsis;
}

:is(.cell, .legend) :global(svg) {
  flex: none;
  width: 0.75rem;
  height: 0.75rem;
}

.ignored,
.inherited { color: var(--muted-foreground); }

.inherited { font-style: italic; }

.vacant { color: color-mix(in srgb, var(--muted-foreground) 50%, transparent); }

.state-name:hover { text-decoration: underline; }

.state-name:focus-visible,
.cell:is(:hover, :focus-visible) {
  outline: 2px solid var(--live);
  outline-offset: -2px;
}

.gap {
  background: var(--unhandled-wash);
  color: var(--unhandled);
}

.faulty {
  background: var(--fault-wash);
  color: var(--fault);
  font-weight: 600;
}

/* The hatching lies over any other color, since such a cell may be faulty too. */
.other {
  background-image: repeating-linear-gradient(
    -45deg,
    color-mix(in srgb, currentColor 13%, transparent) 0 1px,
    transparent 1px 5px
  );
}

.legend.other {
  padding: 0.125rem 0.375rem;
  font-style: normal;
}
