.chart {
  margin: 0;
  padding: 1rem 1.5rem;
  border: 1px solid var(--line);
  border-radius: var(--radius);
  background: #0b1324;
}

figcaption { display: flex; flex-wrap: wrap; gap: 0.25rem 1.5rem; margin-bottom: 0.5rem; color: var(--faint-ink); }
figcaption > span { display: inline-flex; align-items: center; gap: 0.5rem; }
figcaption .level { height: 1rem; }

.dot { width: 11px; height: 11px; border: 1.5px solid var(--spark); border-radius: 50%; }
.dot.ahead { background: var(--spark); box-shadow: 0 0 8px rgb(70 150 255 / 0.8); }
.level { width: 2px; background: var(--ink); }
.mast { width: 2px; background: var(--lamp); }

.strip { position: relative; box-sizing: content-box; height: calc(5.25rem - 1px); border-bottom: 1px solid var(--line); }
.strip > span { position: absolute; translate: -50% 0; }
.strip > .name { top: 0.3rem; translate: none; color: var(--faint-ink); font-size: 0.85rem; }
.strip > .mast, .strip > .level { top: 1.75rem; bottom: 0; }
.strip > .leftward { top: 2.4rem; }
.strip > .rightward { top: 3.75rem; }

/* This line parts the leftward dots from the rightward ones. */
.stepped::before { content: ""; position: absolute; inset: calc(50% + 0.8rem) 0 auto; border-top: 1px dashed var(--line); }

.ticks { position: relative; height: 2rem; color: var(--faint-ink); font-size: 0.85rem; }
.ticks span { position: absolute; top: 0.3rem; translate: -50% 0; }
small { display: block; }

/* Forced colors wipe out any background that isn't one of the theme's own. The mast is dashed, since
   a theme may have no second color that stands out. */
@media (forced-colors: active) {
  .dot.ahead, .level { background: CanvasText; }
  .mast { width: 0; border-left: 2px dashed CanvasText; }
}
