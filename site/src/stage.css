.stage { position: relative; overflow: clip; border-block: var(--pencil-line); user-select: none; touch-action: manipulation }
.picture, canvas { position: absolute; width: 100%; height: 100% }
.aimed { cursor: pointer }

/* Where the middle of a tag can be, with all of it and its number on the stage and off the cards. */
.room { position: absolute; inset: 2.3em 2.6em; visibility: hidden }
.room, .tag { font-size: clamp(11px, 1.85vmin, 17px) }

@media (min-aspect-ratio: 3 / 2) {
  .stage { border: none }
  .room { margin-inline: calc(var(--margin) + var(--card-width)) }
}

.tag {
  position: absolute;
  z-index: 2; /* A window under 360 pixels can have no room for a tag but over a card. */
  top: -1.45em;
  left: -1.9em;
  display: grid;
  place-content: center;
  gap: 0;
  width: 3.8em;
  height: 2.9em;
  min-height: 0;
  padding: 0;
  border: var(--pencil-line);
  background: var(--white-card);
  box-shadow: var(--lifted);
  color: var(--graphite);
  line-height: 1.1;
  text-align: center;
  cursor: pointer;
  transition: background-color 0.3s;
  will-change: translate;
}

.tag b { font-weight: 400 }
.tag small { color: inherit; font-size: 0.88em; font-style: italic }
.tag.bare { border-style: dashed; box-shadow: none }
.tag.ripe { background: var(--straw); line-height: 0.95 }
.tag.ripe b, .tag.ripe small { font-size: 0.82em }
.tag.ripe .crop { font-size: 1em; font-weight: 700 }
.tag.ripe .growth { display: none }
.tag.wanted { border-color: var(--graphite); box-shadow: 0 0 0 1px var(--graphite), var(--lifted) }
.tag.doomed { border-color: var(--red-pencil); background: var(--white-card); color: var(--red-pencil) }
.tag:hover { border-color: currentColor; border-style: solid }

.key, .mark {
  position: absolute;
  top: -0.8em;
  left: -0.8em;
  width: 1.55em;
  border: var(--pencil-line);
  border-radius: 50%;
  background: var(--white-card);
  font-size: 0.78em;
  line-height: calc(1.55em - 2px);
}

.mark { right: -0.8em; left: auto; display: grid; place-items: center; height: 1.55em; background: var(--graphite); color: var(--white-card) }
.mark :global(svg) { width: 1.1em; height: 1.1em; fill: currentColor }

.growth { position: absolute; bottom: 0; left: 0; height: 3px; background: var(--brass) }
