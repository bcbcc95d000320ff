.needs { display: grid; gap: 0.75rem; margin: 0; padding: 0 }
.needs li { --gap: 0.25rem 0.6rem; margin: 0 }
.need { display: flex; align-items: center; gap: 0.4rem; min-width: 10rem }
