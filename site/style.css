@import "stet/look";

@palette { color: #2f6b3c; gray: warm }

:root {
  --radius: 0.7rem;
  --font-size: 1rem;
  --font-heading: "Iowan Old Style", "Palatino Linotype", Palatino, Georgia, serif;
  --background: light-dark(#faf7ef, #161914);
  --card: light-dark(#ffffff, #1d211a);
  --clash: light-dark(#b03a1e, #ff9a7d);
}

h1 { font-size: clamp(1.7rem, 4vw, 2.3rem) }
h2 { font-family: var(--font-heading); font-size: 1.4rem }
.brand { font-family: var(--font-heading); font-size: 1.25rem }
a:has(> .avatar) { text-decoration: none }
.flow > section { border-top: 1px solid var(--border) }
.letter { --gap: 1.75rem; width: 100%; max-width: 48rem; margin-inline: auto }
.roomy { width: 42rem }
.things { --gap: 0.3rem; margin: 0 }
.spread { justify-content: space-between }
.short { max-width: 30rem }

.halves, .with-aside { display: grid; grid-template-columns: minmax(0, 1fr); gap: 1.75rem; align-items: start }
@media (width > 44rem) { .halves { grid-template-columns: repeat(2, minmax(0, 1fr)) } }
@media (width > 56rem) { .with-aside { grid-template-columns: minmax(0, 8fr) minmax(0, 5fr) } }

/* A tile's heading is a link, which is stretched over the whole tile. */
.tiles { display: grid; grid-template-columns: repeat(auto-fill, minmax(min(20rem, 100%), 1fr)); gap: 1rem; padding: 0; list-style: none }
.tile { --gap: 0.6rem; position: relative; margin: 0; align-content: start }
.tile:hover { outline: 2px solid var(--primary) }
.tile a { color: inherit; text-decoration: none }
.tile a::after { content: ""; position: absolute; inset: 0 }

.banner {
  padding: 1.75rem 1rem max(23%, 7.5rem);
  border-radius: calc(var(--radius) * 1.5);
  background: url(./hills.svg) center bottom -1px / max(100%, 30rem) auto no-repeat, linear-gradient(#cde4ea, #fdf3d8 70%);
  text-align: center;
  overflow-wrap: anywhere;
}
.banner h2 { font-size: clamp(1.6rem, 4vw, 2.2rem) }
.banner .signpost {
  width: fit-content;
  margin: 0 auto 0.5rem;
  padding: 0.4rem 1.4rem;
  border-radius: 0.6rem;
  background: #5d4630;
  box-shadow: 0 4px 0 #3f2f20;
  color: #fff8e7;
}
.banner p { max-width: 32rem; margin-inline: auto; color: #27332a }

.landscape {
  min-height: 100dvh;
  padding: 7vh 1rem 15rem;
  background: url(./hills.svg) bottom / max(100%, 56rem) auto no-repeat, linear-gradient(#cde4ea, #fdf3d8 80%);
}
.landscape > main { --gap: 1.5rem; max-width: 34rem; margin-inline: auto }
.landscape > main > :not(.card) { text-align: center }
.landscape hgroup p { margin-top: 0.5rem; color: #37463a; font-size: 1.1rem }

.sign-in { width: 100%; max-width: 24rem; margin-inline: auto }
.signed-out { visibility: hidden }
.sign-in-again { width: 26rem; border: 0; background: none; box-shadow: none }
.sign-in-again[open] { display: grid; gap: 1rem }
.sign-in-again > .row { order: -1 }
.sign-in-again::backdrop { background: var(--background) }
fieldset[name=code] { display: contents }
