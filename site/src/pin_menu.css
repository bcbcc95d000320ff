.outcome { margin-inline-start: auto; padding-inline-start: 1.25rem; color: var(--muted-foreground) }

@media print { .pin { display: none } }
