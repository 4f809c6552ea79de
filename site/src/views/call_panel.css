/* When this is full, the events' buttons give up their room to the running timers. */
.switchboard {
  display: grid;
  flex: 0 1 auto;
  grid-template: minmax(2.5rem, 1fr) / 100%;
  min-height: 0;
  max-height: 60%;
}

.controls {
  display: grid;
  gap: 0.5rem;
  overflow: auto;
  padding: 0.625rem 0.875rem;
  border-bottom: 1px solid var(--border);
}

.position {
  color: var(--muted-foreground);
  font-size: 0.8125rem;
  overflow-wrap: anywhere;
}

.position strong {
  color: var(--live);
  font-size: 1rem;
}

.position::before {
  content: "";
  display: inline-block;
  width: 0.5rem;
  height: 0.5rem;
  margin-inline: 3px 0.625rem;
  border-radius: 50%;
  background: var(--live);
  box-shadow: 0 0 0 3px var(--live-wash);
}

.keys {
  display: flex;
  flex-wrap: wrap;
  gap: 0.3125rem;
}

.key {
  display: block;
  flex: 1 1 5rem;
  height: auto;
  min-width: fit-content;
  padding: 0.25rem 0.375rem;
  font-size: 0.8125rem;
  line-height: 1.25;
  text-align: start;
}

/* This has room for the time left. */
.key.timer { flex-basis: 7.5rem; }

.key > * { display: block; }

.key span {
  font-weight: 600;
  overflow-wrap: anywhere;
  white-space: normal;
}

/* Only the name sets a button's width, so the buttons stay put as the call moves. */
.key small {
  contain: inline-size;
  overflow: hidden;
  text-overflow: ellipsis;
  white-space: nowrap;
  color: var(--tone, var(--muted-foreground));
  font-size: 0.6875rem;
  font-weight: 400;
}

.moves { --tone: var(--live); --wash: var(--live-wash); }
.gap { --tone: var(--unhandled); --wash: var(--unhandled-wash); }
.faulty { --tone: var(--fault); --wash: var(--fault-wash); }

.key:is(.moves, .gap, .faulty) {
  border-color: color-mix(in srgb, var(--tone) 45%, transparent);
  background: var(--wash);
}

.key:is(.moves, .gap, .faulty):hover { border-color: var(--tone); }

.running {
  display: flex;
  flex-wrap: wrap;
  gap: 0.25rem;
  max-height: 9.75rem;
  overflow: auto;
  padding: 0.3125rem 0.875rem 0;
  font-size: 0.75rem;
}

.running button {
  display: block;
  height: auto;
  min-height: 0;
  padding: 0.1875rem 0.375rem;
  border: 0;
  background: var(--live-wash);
  font: inherit;
  font-variant-numeric: tabular-nums;
  line-height: 1.125rem;
  overflow-wrap: anywhere;
  text-align: start;
  white-space: normal;
}

.running button:hover { color: var(--live); }

.running p {
  color: var(--muted-foreground);
  line-height: 1.5rem;
}

.wait {
  display: flex;
  flex: none;
  flex-wrap: wrap;
  gap: 0.25rem 0.375rem;
  align-items: center;
  padding: 0.3125rem 0.875rem;
  border-bottom: 1px solid var(--border);
  font-size: 0.8125rem;
}

.wait label { font-size: inherit; }

.wait input {
  width: 3.75rem;
  height: 1.75rem;
  min-height: 0;
  padding: 0 0.375rem;
  font-size: inherit;
}

.wait button { align-self: center; }

.wait p { flex-basis: 100%; }

.clock {
  display: flex;
  gap: 0.25rem;
  align-items: center;
  margin-inline-start: auto;
  font-variant-numeric: tabular-nums;
  font-weight: 600;
}

.call-log {
  flex: 1;
  min-height: 3.5rem;
  overflow: auto;
  padding: 0.625rem 0.875rem;
  font-size: 0.8125rem;
  outline-offset: -2px;
  overflow-wrap: anywhere;
}

ol {
  display: grid;
  gap: 0.5rem;
  margin: 0;
  padding: 0;
  list-style: none;
}

li {
  padding-inline-start: 0.625rem;
  border-inline-start: 2px solid var(--tone, var(--border));
}

li:last-child { border-color: var(--tone, var(--live)); }

h3 { font-size: inherit; }

.time {
  float: inline-end;
  margin-inline-start: 0.5rem;
  font-variant-numeric: tabular-nums;
}

h3 small,
.time,
.hint,
.phase {
  color: var(--muted-foreground);
  font-weight: 400;
}

.hint { margin-top: 1rem; }

.excuse { color: var(--tone, var(--muted-foreground)); }

.cut-short { color: var(--unhandled); }

.effect {
  display: grid;
  grid-template-columns: 2.5rem 1fr;
}

.effect b { font-weight: 500; }

.phase-enter .phase { color: var(--live); }

.actions:not(:empty) {
  padding: 0.0625rem 0.3125rem;
  border-radius: 4px;
  background: var(--muted);
  font: 0.6875rem var(--font-mono, monospace);
  box-decoration-break: clone;
}
