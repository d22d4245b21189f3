@import "stet/look";

@palette { color: #0b7f86; gray: cool }

/* This sheet has the frame and the shared colors. Each view's own styles are beside it. */
:root {
  --font-size: 14px;
  --serif: "Iowan Old Style", "Palatino Linotype", Charter, Georgia, "Liberation Serif", serif;
  --abyss: #081c2c;
  --glow: #4cf0d8;
  --sea: #0c2940;
}

/* An outcome has the same color wherever it's shown. */
.is-elsewhere { --tone: #35597a }
.is-out_of_season { --tone: light-dark(#7690a6, #5b82a6) }
.is-unlisted { --tone: light-dark(#6f7f8d, #b9c8d6) }
.is-falls_short { --tone: light-dark(#cf4670, #f7779d) }
.is-gappy { --tone: light-dark(#d98a0b, #f8b944) }
.is-thinned { --tone: light-dark(#79b8b8, #2a9591) }
.is-kept { --tone: light-dark(#0b8a8f, #4cf0d8) }

/* So does a cast that's picked out to compare. */
.pick-0 { --tone: light-dark(#d9480f, #ff922b) }
.pick-1 { --tone: light-dark(#7048e8, #b197fc) }
.pick-2 { --tone: light-dark(#1864d8, #5cadff) }
.pick-3 { --tone: light-dark(#c2259c, #f783d4) }
.pick-4 { --tone: light-dark(#558b00, #a9e34b) }
.pick-5 { --tone: light-dark(#8a5a19, #ffe066) }

legend { color: var(--muted-foreground); font-size: 0.75rem; font-weight: 700; letter-spacing: 0.03em }

fieldset { display: grid; grid-template-columns: minmax(0, 1fr); gap: 0.5rem }
label.input { display: flex; padding-inline: 0.625rem; align-items: center; color: var(--muted-foreground); font-weight: 400; white-space: nowrap }
label.input input { width: 100%; min-width: 0; color: var(--foreground); font-weight: 600; text-align: right }

.key { color: var(--muted-foreground); font-size: 0.75rem }
.key::before { content: ""; display: inline-block; width: 0.5rem; height: 0.5rem; margin-right: 0.375rem; border-radius: 50%; background: var(--tone) }

/* The masthead and the map are always dark, and their grays have to suit deep blue. */
.dark { --muted: #ffffff1c; --accent: #ffffff1c; --secondary: #ffffff1c; --muted-foreground: #a9c1d4; --background: var(--abyss); --card: var(--abyss) }

.page { display: grid; grid-template-columns: 18.5rem minmax(0, 1fr); align-items: start }

.masthead {
  display: flex;
  grid-column: 1 / -1;
  flex-wrap: wrap;
  gap: 0.5rem 0.875rem;
  align-items: center;
  padding: 0.625rem 1.25rem;
  background: var(--abyss);
}

.masthead h1 { display: flex; margin: 0; gap: 0.625rem; align-items: center; font: 400 1.3rem / 1.2 var(--serif) }
.masthead h1 svg { color: var(--glow) }
.examples { display: flex; gap: 0.25rem; max-width: 100%; margin-left: auto; overflow-x: auto }
.examples button { flex: none }

main { display: grid; width: 100%; max-width: 86rem; margin-inline: auto; grid-column: -2; grid-template-columns: minmax(0, 1fr); gap: 1rem; padding: 1.125rem 1.5rem 3rem }
.section-head { display: flex; flex-wrap: wrap; gap: 0.625rem 1.5rem; align-items: center; justify-content: space-between }
.section-head > h2 { margin: 0; font: 400 1.4rem / 1.2 var(--serif) }
main > section:not(.chart-room) { display: grid; grid-template-columns: minmax(0, 1fr); gap: 0.5rem; margin-top: 0.75rem }
.caption { margin: 0; color: var(--muted-foreground); font-size: 0.8125rem }
.caption b { color: var(--foreground) }

.rules { display: grid; grid-template-columns: repeat(auto-fit, minmax(14rem, 1fr)); gap: 0.75rem 2rem; margin-top: 1rem; padding-top: 1.25rem; border-top: 1px solid var(--border) }

.chart-room {
  display: grid;
  grid-template-columns: minmax(0, 1fr) 16.5rem;
  overflow: hidden;
  border: 1px solid #ffffff1a;
  border-radius: 0.75rem;
  background: var(--abyss);
}

@media (width < 68rem) {
  .chart-room { grid-template-columns: minmax(0, 1fr) }
}

@media (width < 50rem) {
  .page { grid-template-columns: minmax(0, 1fr) }
  main { padding: 1rem 0.875rem 5rem }

  /* At the bottom, a toast would cover the button that opens or closes the controls. */
  .toasts { --toasts-inset: 0.875rem 0.875rem auto auto }
}
