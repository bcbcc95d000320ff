.summary { margin: 0; overflow-wrap: anywhere }
h2 { font-size: 2rem }

.clashes { display: grid; gap: 0.6rem; margin: 0; padding: 0 }
.clashes li { display: flex; align-items: center; gap: 0.7rem; margin: 0 }
.clashes :global(svg) {
  flex: none;
  width: 2.3rem;
  height: 2.3rem;
  padding: 0.5rem;
  border-radius: 0.7rem;
  background: color-mix(in srgb, var(--clash) 12%, transparent);
  color: var(--clash);
}
