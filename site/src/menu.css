nav { display: flex; justify-content: space-between; gap: 0.2rem; padding-block: 0 0.3rem }
.rings, .aids { display: flex; align-items: center; justify-content: space-between }
p { display: grid; min-width: 3.5rem; margin: 0; font-size: 1.05rem; line-height: 1.15; text-align: center }
small { color: var(--soft-graphite); font-size: 0.85rem; font-style: italic; white-space: nowrap }
button { font-size: 1rem }

/* It reaches down over the clock, to be big enough to press without making the card taller. */
#ring-name { position: relative; min-height: 0; margin-bottom: -1em; padding: 0 0 1em; font: inherit; font-weight: 700; text-align: center; text-decoration: underline dotted 1px; text-underline-offset: 0.15em; cursor: pointer }

/* A second row of finger-sized buttons would push the lowest tags off a small screen. */
@media (aspect-ratio < 3 / 2) and ((width < 440px) or (700px <= width < 1080px)) {
  button.icon { width: 2rem; min-width: 0 }
  .aids button:not(.icon) { padding-inline: 0.5rem }
}

@media (min-aspect-ratio: 3 / 2) {
  nav.slip { display: grid; grid-template-columns: minmax(0, 1fr); padding: min(0.4rem, var(--most-padding)) }
  .aids { padding-top: 0.2rem; border-top: var(--faint-line) }

  /* On a narrow card, the buttons shrink and the best time goes on a line of its own. */
  button { flex-shrink: 1; min-width: 1.5rem }
  small { white-space: normal }
  small span { white-space: nowrap }
}
