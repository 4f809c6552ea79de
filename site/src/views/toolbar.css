.top-bar {
  display: flex;
  flex: none;
  gap: 0.125rem;
  align-items: center;
  height: 3rem;
  padding-inline: 0.875rem 0.5rem;
  background: #10302c;
}

h1 {
  display: flex;
  gap: 0.625rem;
  align-items: center;
  min-width: 0;
  margin-inline-end: auto;
  color: #f1f7f4;
  font-size: clamp(0.8125rem, 3.6vw, 1rem);
  line-height: 1.1;
}

h1 :global(svg) {
  flex: none;
  color: #4fd6bd;
}

.tool {
  padding-inline: 0.625rem;
  color: #f1f7f4;
  outline-color: #4fd6bd;
}

.tool:is(:hover, [aria-expanded="true"]) { background: #ffffff22; }
