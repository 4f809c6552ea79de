.cell-dialog {
  width: 30rem;
  overflow-wrap: anywhere;
}

.explanation { margin-block: 0.375rem 1rem; }

ul {
  display: grid;
  gap: 0.375rem;
  margin: 0 0 1rem;
  padding: 0;
}

li,
output {
  display: flex;
  gap: 0.75rem;
  align-items: center;
  min-height: 2.5rem;
  padding: 0.25rem 0.75rem;
  border: 1px solid var(--border);
  border-radius: var(--radius);
  background: var(--paper);
}

li button { flex: none; }

output {
  border-color: transparent;
  background: var(--live-wash);
}

output::before {
  content: "+";
  color: var(--live);
  font-weight: 700;
}

code {
  flex: 1;
  padding: 0;
  background: none;
}
