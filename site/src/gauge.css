figure { margin: 0 }
svg { display: block; width: 100%; max-height: 24vh; fill: none; stroke: var(--graphite); stroke-width: 2 }

.dial { fill: #f6f3eb; stroke-opacity: 0.6 }
.marks { stroke-width: 10; stroke-dasharray: 1 9; stroke-opacity: 0.45 }
.axes { stroke-opacity: 0.2 }
.steady { fill: var(--white-card); transition: fill 0.3s }
.steady.holds-pin { fill: #f7e0a8 }
.limit { stroke-dasharray: 10 8; stroke-opacity: 0.7 }
.limit.crossed { stroke: var(--red-pencil); stroke-opacity: 1 }
.strain { stroke: var(--red-pencil); stroke-width: 9 }
.drift { stroke-dasharray: 2 6; stroke-linecap: round }
.later { stroke-width: 3 }
.pin-shadow { fill: rgb(62 58 54 / 0.18); stroke: none }
.pin-head { fill: var(--brass) }
.pin-shine { fill: #fff0c8; stroke: none }

figcaption { display: none; flex-wrap: wrap; justify-content: center; gap: 0 0.9rem; margin-top: 0.4rem; color: var(--soft-graphite); font-size: 0.8rem; font-style: italic }
.dot { display: inline-block; width: 0.65em; height: 0.65em; margin-right: 0.3em; border-radius: 50%; background: var(--brass) }

.figures { font-size: clamp(0.8rem, 2vh, 1rem) }
.verdict { margin: 0 0 0.2em; font-weight: 700; white-space: nowrap }
.alarm { color: var(--red-pencil) }

/* On a slim card the figures shrink, so that each keeps to one line. */
@media (min-aspect-ratio: 3 / 2) {
  .figures, .figures .ledger { font-size: clamp(min(0.8rem, var(--card-width) / 9.5), 2vh, 1rem) }
}

@media (min-aspect-ratio: 3 / 2) and (min-height: 640px) {
  figcaption { display: flex }
}

/* A phone that's held sideways has no room for these under the menu. */
@media (min-aspect-ratio: 3 / 2) and (height < 340px) {
  .figures .ledger { display: none }
}
