.summary { margin: 0; overflow-wrap: anywhere }
h2 { font-size: 2rem }

.clashes { --tone: var(--clash) }
.unmet { --tone: var(--muted-foreground) }
ul { display: grid; gap: 0.6rem; margin: 0; padding: 0 }
li { display: flex; align-items: center; gap: 0.7rem; margin: 0 }
li :global(svg) {
  flex: none;
  width: 2.3rem;
  height: 2.3rem;
  padding: 0.5rem;
  border-radius: 0.7rem;
  background: color-mix(in srgb, var(--tone) 12%, transparent);
  color: var(--tone);
}
