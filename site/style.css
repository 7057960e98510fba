@import "stet/look";

@palette { color: #f0b35a; gray: cool }

:root {
  --font-heading: "Iowan Old Style", "Palatino Linotype", Palatino, Georgia, "Liberation Serif", serif;
  --radius: 10px;
  --night: #040814;
  --ink: #e9edf5;
  --faint-ink: #a3b1c8;
  --lamp: #ffc46e;
  --spark: #82beff;
  --line: rgb(163 177 200 / 0.22);
}

html, body { background: var(--night); }

/* Stet's tables and buttons take their grays from these, which suit a night sky better. */
main.dark {
  --background: var(--night);
  --card: var(--night);
  --popover: #0f1a30;
  --secondary: #17243e;
  --muted: #0b1324;
  --accent: #1e2e4d;
  --border: var(--line);
  --muted-foreground: var(--faint-ink);
}

main { color: var(--ink); background: none; outline: none; }
h1, h2 { font-family: var(--font-heading); font-weight: 400; }
small { color: var(--faint-ink); }

button.primary {
  padding: 0.7rem 1.4rem;
  height: auto;
  background: var(--lamp);
  color: #1d1303;
  font-size: 1rem;
  font-weight: 600;
}

button.primary:hover { background: #ffd697; }

.kicker {
  color: var(--lamp);
  font-size: 0.78rem;
  letter-spacing: 0.14em;
  text-transform: uppercase;
}

#seascape {
  position: fixed;
  inset: 0;
  width: 100%;
  height: 100%;
}

/* Text sits beside the ship on a wide screen, and below it on a tall one. */

.story {
  position: fixed;
  inset: 0 auto 0 0;
  display: grid;
  grid-auto-rows: max-content;  /* A card that's too tall scrolls, and doesn't crop its frozen frame. */
  align-content: safe center;
  gap: var(--close-gap, 1.1rem);
  width: min(37rem, 52vw);
  padding-block: var(--close-padding, 1.5rem);
  padding-inline: 6vw 4vw;
  overflow-y: auto;
  background: linear-gradient(to right, rgb(4 8 20 / 0.8), rgb(4 8 20 / 0.55) 60%, transparent);
  animation: appear 0.6s both;
}

.story h1 {
  margin-top: 0.5rem;
  font-size: clamp(1.9rem, min(5vw, 9vh), 4.2rem);
  line-height: 1.04;
}

.story:has(.frozen) h1 { font-size: clamp(1.5rem, min(3.2vw, 7vh), 2.6rem); }
.story .frozen { width: min(100%, 26rem, 58vh); }
.story ol { display: grid; gap: 0.5em; margin: 0; padding-left: 1.4em; }
.story li::marker { color: var(--lamp); }
.story > p, .story li { font-size: clamp(0.95rem, 2.4vh, 1.12rem); line-height: var(--close-lines, 1.55); }
.story > p { margin-bottom: var(--close-margin, 0.85em); }
.story footer { display: flex; flex-wrap: wrap; align-items: center; gap: 0.75rem; }

@media (max-aspect-ratio: 1/1) {
  .story {
    inset: auto 0 0;
    width: auto;
    max-height: 100%;
    gap: var(--close-gap, 0.8rem);
    padding-block: var(--close-padding, 4rem max(1.6rem, 4vh));
    padding-inline: max(1.4rem, 50vw - 17rem);
    background: linear-gradient(transparent, rgb(4 8 20 / 0.86) 4.5rem);
  }

  .story h1 { font-size: clamp(1.9rem, 7vw, 3.4rem); }
  .story > p, .story li { font-size: 1rem; }
}

/* On a short screen a card closes up, to keep all of itself in view. */

@media (max-height: 34rem) {
  .story { --close-gap: 0.5rem; --close-padding: 0.75rem; --close-margin: 0; --close-lines: 1.35; }

  /* If the screen is upright, only a long card does. */
  @media (orientation: portrait) {
    .story:not(.long) { --close-gap: initial; --close-padding: initial; --close-margin: initial; --close-lines: initial; }
  }

  @media (orientation: landscape) {
    .story { width: min(37rem, max(52vw, 24rem)); padding-inline: 1.4rem 1rem; }
    .story li { margin: 0; }
    .story .frozen { display: grid; grid-template-columns: minmax(0, 1fr) 8.5rem; width: min(100%, 8.5rem + 72vh); }
    .story .frozen figcaption { align-content: center; }
  }
}

@keyframes appear { from { opacity: 0; } }

/* The controls for a watch are dim, so that they don't draw the eye from the star. */

.top-bar {
  position: fixed;
  inset: 0 0 auto;
  display: flex;
  align-items: start;
  justify-content: space-between;
  padding: 1rem 1.25rem;
  color: var(--faint-ink);
}

.top-bar hgroup { display: flex; align-items: baseline; gap: 0.5rem; white-space: nowrap; }
.top-bar h1 { font-size: 1.2rem; color: inherit; }
.top-bar p { font-size: 0.85rem; line-height: 1; }
.top-bar button { color: inherit; }

/* The pips lie on the sky, which no theme changes, so they keep their own colors. */
.pips { display: flex; gap: 3px; margin-top: 0.4rem; forced-color-adjust: none; }
.pips span { width: 6px; height: 6px; border-radius: 50%; background: var(--line); }
.pips .done { background: var(--lamp); }

.deck {
  position: fixed;
  inset: auto 0 0;
  display: grid;
  grid-template-columns: minmax(0, 13rem) minmax(0, 21rem) minmax(0, 13rem);
  grid-template-areas: "left prompt right" "left middle right";
  justify-content: center;
  gap: 0.1rem 1rem;
  padding: 1.5rem 1rem min(1.25rem, 2vh);
  background: linear-gradient(transparent, rgb(4 8 20 / 0.7));
  user-select: none;
}

.deck p { grid-area: prompt; text-align: center; color: var(--faint-ink); font-size: 1rem; }
.deck.asking p { color: var(--ink); }
.deck footer { grid-area: middle; display: flex; flex-direction: column; align-items: center; gap: 0.4rem; }
.deck .ghost { grid-area: middle; justify-self: center; color: var(--faint-ink); }

.deck .side {
  height: auto;
  min-height: 3.75rem;
  border: 1px solid var(--line);
  background: rgb(12 22 42 / 0.7);
  color: var(--ink);
  font-size: 1.1rem;
  touch-action: manipulation;
  transition: border-color 0.2s, opacity 0.2s, background 0.2s;
}

.deck .side:first-of-type { grid-area: left; }
.deck .side:last-of-type { grid-area: right; }
.deck.asking .side { border-color: rgb(255 196 110 / 0.6); }
.deck .side.said { background: rgb(255 196 110 / 0.3); opacity: 1; }

@media (max-width: 44rem) and (max-aspect-ratio: 1/1) {
  .deck {
    grid-template-columns: 1fr 1fr;
    grid-template-areas: "prompt prompt" "left right" "middle middle";
    gap: 0.6rem;
  }

  .deck .side { min-height: 4.5rem; }
}

/* A frozen frame, and the last screen. */

.frozen {
  margin: 0;
  overflow: hidden;
  border: 1px solid var(--line);
  border-radius: var(--radius);
  background: #0b1324;
}

.frozen canvas { display: block; width: 100%; }

.frozen figcaption {
  display: flex;
  flex-wrap: wrap;
  align-items: baseline;
  justify-content: space-between;
  gap: 0 0.75rem;
  padding: 0.55rem 0.8rem;
}

.frozen small { text-wrap: balance; }
.frozen strong { color: var(--spark); font-size: 1rem; }

main:has(.landfall) {
  min-height: 100dvh;
  background: linear-gradient(#0c1830, var(--night) 50rem);
}

.landfall {
  display: grid;
  grid-template-columns: minmax(0, 1fr);
  gap: 3.5rem;
  max-width: 66rem;
  margin: 0 auto;
  padding: 2.5rem 1.25rem 4rem;
  animation: appear 0.6s both;
}

.landfall section { display: grid; grid-template-columns: minmax(0, 1fr); gap: 1rem; }
.landfall hgroup :is(h1, h2) { margin-top: 0.3rem; font-size: clamp(1.8rem, 4vw, 2.8rem); line-height: 1.1; outline: none; }
.landfall section > p { max-width: 44rem; font-size: 1.05rem; line-height: 1.55; }
.landfall footer { display: flex; flex-wrap: wrap; align-items: center; gap: 0.75rem; }
.dropped { margin-bottom: -2rem; padding: 0.7rem 1rem; border: 1px solid var(--lamp); border-radius: var(--radius); font-size: 1.05rem; }
.history h2 { font-family: inherit; }
.history ul { display: flex; flex-wrap: wrap; gap: 0.6rem; margin: 0; padding: 0; }
.history li { display: grid; margin: 0; padding: 0.6rem 1rem; border: 1px solid var(--line); border-radius: var(--radius); }
.report .basis { margin-top: 0.4rem; color: var(--faint-ink); font-size: 1rem; }
.report tr { --row-background: transparent; }
#reading { scroll-margin-top: 2rem; }
.frames { display: grid; grid-template-columns: repeat(3, minmax(0, 1fr)); gap: 0.9rem; }

@media (max-width: 44rem) {
  .frames { grid-template-columns: repeat(2, minmax(0, 1fr)); gap: 0.6rem; }
}
