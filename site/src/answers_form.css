form { gap: 1.75rem; max-width: none; container-type: inline-size }
fieldset { --tone: var(--primary-text); margin: 0; padding: 0; border: 0 }
.minds { --tone: var(--clash) }
legend { margin-bottom: 0.75rem; padding: 0; font: 600 1.4rem var(--font-heading) }

.ticks { display: grid; grid-template-columns: repeat(2, 1fr); gap: 0.6rem; width: 100% }
@container (width > 32rem) { .ticks { grid-template-columns: repeat(4, 1fr) } }

.tick {
  position: relative;
  display: flex;
  flex-direction: column;
  align-items: center;
  gap: 0.4rem;
  width: auto;
  padding: 1rem 0.4rem 0.8rem;
  border: 1px solid var(--border);
  border-radius: var(--radius);
  background: var(--card);
  cursor: pointer;
}
.tick input { position: absolute; inset: 0.6rem auto auto 0.6rem; margin: 0 }
.tick :global(svg) { width: 2rem; height: 2rem; stroke-width: 1.5 }
.tick:hover { border-color: var(--tone) }
.tick:has(:disabled) { pointer-events: none }
.tick:has(:checked) {
  border-color: var(--tone);
  background: color-mix(in srgb, var(--tone) 11%, var(--card));
  color: var(--tone);
  font-weight: 600;
}
