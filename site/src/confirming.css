button { width: 100%; min-height: 2.75rem }

.changes { display: block }
.changes ul { margin: 0.3rem 0 0; padding-inline-start: 1.1rem; list-style: disc }

@media print { button, small { display: none } }
