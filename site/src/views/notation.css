.notation {
  width: 28rem;
  font-size: 0.8125rem;
}

dl {
  display: block;
  margin-block: 0.5rem 1.25rem;
}

dt { color: var(--live); }

dd { margin: 0.125rem 0 0.625rem; }

ul { margin-top: 0.5rem; }
