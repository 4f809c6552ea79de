.source {
  flex: 1;
  min-height: 0;
  container-type: size;
  --code-min-height: 100cqh;
  --code-max-height: 100cqh;
}

.source > :global(*) {
  border: 0;
  border-radius: 0;
  outline-offset: -2px;
}

.source :global(.is-marked) {
  background: var(--fault-wash);
}

.problems {
  max-height: 30%;
  overflow: auto;
  padding: 0.625rem 0.875rem;
  border-top: 1px solid var(--border);
  background: var(--paper);
  font-size: 0.8125rem;
}

ul {
  display: grid;
  gap: 0.5rem;
  margin: 0;
  padding: 0;
  list-style: none;
}

.problem {
  display: grid;
  grid-template-columns: auto 1fr;
  gap: 0.5rem;
  align-items: baseline;
  overflow-wrap: anywhere;
}

.all-clear {
  display: flex;
  gap: 0.5rem;
  align-items: center;
  color: var(--live);
}
