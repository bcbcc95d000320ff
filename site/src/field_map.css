.map {
  position: relative;
  aspect-ratio: 5 / 4;
  width: 100%;
  min-height: 35rem;
  border-radius: calc(var(--radius) * 1.5);
  background: #a9cb83 url(../meadow.svg) center / cover;
  container-type: inline-size;
}
.map > svg { position: absolute; width: 100%; height: 100% }
.border { stroke: #f3e6c0; stroke-width: 11; stroke-linecap: round }
.troubled { stroke: #cf5b3c }

.pitch, .halfway { position: absolute; display: grid; place-items: center; translate: -50% -50% }
.pitch {
  grid-template: auto 1fr / minmax(0, 1fr);
  gap: 0.3rem;
  width: clamp(5.7rem, 22%, 10rem);
  min-height: 5.5rem;
  padding: 0 0.25rem 0.4rem;
  border-radius: 1.1rem;
  background: #f5f8e6;
  box-shadow: 0 3px 0 #00000022;
  font-size: clamp(0.8rem, 2.3cqi, 0.95rem);
  text-align: center;
}
.sign {
  max-width: 100%;
  margin-top: -0.7rem;
  padding: 0.1rem 0.55rem;
  overflow: hidden;
  border-radius: 0.35rem;
  background: #5d4630;
  color: #fff8e7;
  font-weight: 600;
  text-overflow: ellipsis;
  white-space: nowrap;
}

.features { display: flex; gap: 0.2rem }
.features:not(:has(span)) { display: none }
.features span { display: flex; padding: 0.1rem 0.2rem; border-radius: 0.3rem; background: #d3e5bb }
.features :global(svg) { width: 1rem; height: 1rem }
.map-key { --gap: 0.2rem 1rem; margin-top: 0.6rem; font-size: 0.85rem }
.map-key span { display: flex; align-items: center; gap: 0.3rem }

.tent { flex: none; width: var(--tent-width, 4.2em); height: auto }
.canvas-0 { fill: #e9a13b }
.canvas-1 { fill: #4f8fb0 }
.canvas-2 { fill: #d9738a }
.canvas-3 { fill: #4c9c7c }
.canvas-4 { fill: #9b6aa6 }
