@import "stet/look";

@palette { color: #2f5d46; gray: warm }

:root {
  --radius: 10px;
  --font-size: 15px;
  --font-heading: "Iowan Old Style", "Palatino Linotype", Palatino, Georgia, serif;
  --background: light-dark(#fbf8f1, #161512);
  --problem: light-dark(#b3261e, #ff9d94);
  --problem-wash: light-dark(#fdeeec, #38201d);
}

/* Each effort has a strong color for bars and edges, and a wash to put text on. */
.effort-light { --effort: light-dark(#5c9668, #7db889); --wash: light-dark(#e2f0e0, #233527) }
.effort-moderate { --effort: light-dark(#c48f1f, #deb04e); --wash: light-dark(#faedc8, #3d3218) }
.effort-hard { --effort: light-dark(#7c4a86, #c193cc); --wash: light-dark(#eedff1, #37263c) }

/* A name may be wider than the screen, and have no spaces. */
body { overflow-wrap: anywhere }

h1 { font-size: 2rem }
h2 { font-size: 1.3rem }
h3 { font-size: 1.1rem }
h1, h2, h3 { font-family: var(--font-heading) }
.brand { font-family: var(--font-heading); font-size: 1.15rem; white-space: nowrap }
.full-width { max-width: none }
.flow > section { border-top: 1px solid var(--border); padding-top: 1.25rem }
.fields { display: grid; grid-template-columns: repeat(auto-fit, minmax(12rem, 1fr)); align-items: start; gap: 1rem }
.wraps { white-space: normal }
.written { white-space: pre-line }

.news {
  margin-inline-start: 0.45rem;
  padding: 0.1rem 0.45rem;
  border-radius: 1rem;
  background: var(--primary);
  color: var(--primary-foreground);
  font-size: 0.72rem;
  font-weight: 600;
  white-space: nowrap;
}

/* Above 48rem the links are in the header. They drop their icons where it's tight, and if a wide
   font or a long mark still leaves no room, the header takes a second row. */
@media (width > 48rem) {
  .shell > header { flex-wrap: wrap; row-gap: 0; height: auto; min-height: 3.25rem; padding-block: 0.25rem }
}

@media (48rem < width < 58rem) {
  .shell > header nav svg { display: none }
}

.sign-in { width: 100%; max-width: 24rem; margin-inline: auto }
.signed-out { visibility: hidden }
.sign-in-again { width: 26rem; border: 0; background: none; box-shadow: none }
.sign-in-again[open] { display: grid; gap: 1rem }
.sign-in-again > .row { order: -1 }
.sign-in-again::backdrop { background: var(--background) }
fieldset[name=code] { display: contents }
