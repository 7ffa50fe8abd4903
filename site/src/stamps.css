.stamps { display: inline-flex; gap: 0.25em; vertical-align: middle }
i { width: 1.1em; height: 1.1em; border: 1px dashed rgb(62 58 54 / 0.45); border-radius: 50% }
.earned { border: 1px solid var(--graphite); background: var(--brass); box-shadow: inset 0 0 0 0.14em var(--straw), inset 0 0 0 0.2em rgb(62 58 54 / 0.5) }
