button { min-height: 2.75rem; max-width: 100%; white-space: normal }
small { min-width: 0; overflow-wrap: anywhere }

@media print { .keep { display: none } }
