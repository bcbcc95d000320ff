@import "stet/look";

@palette { color: #2f6b3c; gray: warm }

:root {
  --radius: 0.7rem;
  --font-size: 1rem;
  --font-heading: "Iowan Old Style", "Palatino Linotype", Palatino, Georgia, serif;
  --background: light-dark(#faf7ef, #161914);
  --grass: light-dark(#dbe9bd, #24341f);
}

h1 { font-size: clamp(1.7rem, 4vw, 2.3rem) }
h2 { font-family: var(--font-heading); font-size: 1.4rem }
.brand { font-family: var(--font-heading); font-size: 1.25rem }
a:has(> .avatar) { text-decoration: none }
.short { max-width: 30rem }

.landscape {
  min-height: 100dvh;
  padding: 7vh 1rem 15rem;
  background: url(./hills.svg) bottom / max(100%, 56rem) auto no-repeat, linear-gradient(#cde4ea, #fdf3d8 80%);
}
.landscape > main { --gap: 1.5rem; max-width: 34rem; margin-inline: auto }
.landscape > main > :not(.card) { text-align: center }
.landscape hgroup p { margin-top: 0.5rem; color: #37463a; font-size: 1.1rem }

.sign-in { width: 100%; max-width: 24rem; margin-inline: auto }
.signed-out { visibility: hidden }
.sign-in-again { width: 26rem; border: 0; background: none; box-shadow: none }
.sign-in-again[open] { display: grid; gap: 1rem }
.sign-in-again > .row { order: -1 }
.sign-in-again::backdrop { background: var(--background) }
fieldset[name=code] { display: contents }
