.chart { display: flex; flex-direction: column; gap: 0.4rem; width: min(28rem, 100vw - 1rem); max-width: none; height: min(42rem, 100dvh - 1rem); max-height: none; padding: clamp(0.5rem, 2vh, 1.2rem) }
header { display: flex; align-self: stretch; align-items: center; gap: 0.8rem; margin: 0 }
h2 { margin: 0; font-size: 1.5rem; font-weight: 400 }
p { margin: 0; font-size: 1rem }
.total { margin-left: auto; color: inherit; font-style: italic }

form { display: grid; grid-template-columns: auto minmax(0, 1fr) auto; align-items: center; gap: 0.15rem 0.6rem; margin: 0 }
label, input { margin: 0; font-size: 1rem }
#objection { grid-column: 1 / -1; min-height: 1.2em; color: var(--red-pencil); font-size: 0.9rem; line-height: 1.2 }

.ring-list { flex: 1; min-height: 0; margin: 0; font-size: 1rem }
.row-link { min-height: 1.5rem; white-space: nowrap; font-size: 1rem; cursor: pointer }
.row-link[aria-current] { font-weight: 700 }
