.seeds { grid-column: 1 / -1; display: grid; grid-template-columns: repeat(4, 1fr); gap: 0.25rem }

.seed {
  display: grid;
  grid-template-rows: 1.5rem auto auto;
  place-items: center;
  gap: 0;
  padding: 0.3rem 0.2rem;
  border: var(--faint-line);
  line-height: 1.15;
  cursor: pointer;
}

.seed b { font-size: 1rem; font-weight: 400 }
.seed small { color: var(--soft-graphite); font-size: 0.82rem; font-style: italic; white-space: nowrap }
.seed:hover { border: var(--pencil-line) }
.seed[aria-pressed="true"] { border-color: var(--graphite); background: #f6ecd7 }
.seed[aria-pressed="true"] b { font-weight: 700 }

/* A crop's swatch is a small bale, as tall as the ones that it makes. */
.swatch {
  width: 2.2rem;
  border: var(--pencil-line);
  background-image: linear-gradient(90deg, transparent 24%, white 24% 29%, transparent 29% 71%, white 71% 76%, transparent 76%);
}

.oats { height: 0.7rem; background-color: #f1d499 }
.barley { height: 1.05rem; background-color: #eecc85 }
.wheat { height: 1.4rem; background-color: var(--straw) }
.furrows { height: 1.05rem; background: repeating-linear-gradient(115deg, white 0 4px, #a9a49b 4px 5px) }

.set-bale, .move-spare {
  display: block;
  min-height: 2.75rem;
  padding-inline: 0;
  border: 1px solid var(--graphite);
  background: var(--white-card);
  font-size: 1.05rem;
  text-align: center;
  cursor: pointer;
  transition: background-color 0.2s;
}

.set-bale.ready:enabled { background: var(--straw); box-shadow: var(--lifted); font-weight: 700 }
.set-bale:disabled { border-style: dashed; opacity: 0.5; cursor: default }
.move-spare.idle { border: var(--faint-line); border-style: dashed; color: var(--soft-graphite) }

.key { display: none }

@media (min-aspect-ratio: 3 / 2) {
  .seeds { grid-template-columns: minmax(0, 1fr) }
  .seed { grid-template: auto auto / min(2.8rem, 100% - 4.6rem) 1fr; position: relative; justify-items: start; padding: 0.6vh clamp(1px, 20% - 22px, 0.5rem) }
  .swatch { grid-row: span 2; max-width: 80% }

  /* On the shortest card, each of these is as low as a button may be. */
  .set-bale, .move-spare { padding-block: 0; line-height: 1.15; white-space: nowrap }
  .set-bale { min-height: clamp(1.5rem, 10vh - 12px, 2.75rem) }
  .move-spare { min-height: clamp(1.5rem, 5vh, 2.75rem); font-size: min(1.05rem, var(--card-width) / 8.6 - var(--padding) / 4) }
}

@media (min-aspect-ratio: 8 / 5) and (min-height: 640px) {
  .key { display: inline; color: var(--soft-graphite); font-size: 0.8rem; font-style: italic; font-weight: 400 }
  .key::after { content: attr(data-key) }
  .seed .key { position: absolute; top: 0.35rem; right: 0.5rem }
  .set-bale .key, .move-spare .key { margin-left: 0.5rem; color: inherit }
}

/* A phone's browser can leave no room for these under the order. */
@media (min-aspect-ratio: 3 / 2) and (height < 350px) {
  .seed small { display: none }
}
