.pin { gap: 0.25em; padding-inline: 0.6em; font-size: 1em }
.outcome { margin-inline-start: auto; padding-inline-start: 1.25rem; color: var(--muted-foreground) }

@media print { .pin { display: none } }
