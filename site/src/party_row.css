.party { display: grid; grid-template-columns: minmax(0, 1fr); gap: 0.6rem 1.25rem; padding-block: 0.9rem }
.answers { display: grid; grid-template-columns: 1fr 1fr; gap: 0.5rem 1rem }

.who { --tent-width: 2.6rem; display: flex; align-items: center; gap: 0.7rem }

h3 { font-size: 1.05rem }
h3, q { overflow-wrap: anywhere }
.confirmed { font-size: 0.9rem }
dl { display: block; margin: 0 }
dt { margin-bottom: 0.2rem; color: var(--muted-foreground); font-size: 0.8rem }
.needed, .prospect { grid-column: 1 / -1 }
.prospect { white-space: normal }
q { grid-column: 1 / -1; color: var(--muted-foreground); font-style: italic }

@media (width > 56rem) {
  .party { grid-template-columns: 15rem 1fr 10.5rem }
  .buttons { justify-content: end }
}
@media print { .buttons { display: none } }
