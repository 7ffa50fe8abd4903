.ending { display: grid; gap: clamp(0.3rem, 1.4vh, 0.8rem); animation: arrive 1.5s 2.5s backwards }
h2 { margin: 0; font-size: 1.5rem; font-weight: 400 }
p { margin: 0; color: var(--soft-graphite); font-size: 0.95rem; font-style: italic; line-height: 1.3 }

.award { display: flex; align-items: center; justify-content: space-between; font-size: 1.05rem }
.shortfall { color: inherit }

/* A short window needs this room for the seals. */
@media (height < 720px) {
  h2 { font-size: 1.2rem }
  .afloat { display: none }
  .shortfall { font-size: 0.85rem; line-height: 1.2 }
}

@keyframes arrive { from { opacity: 0; visibility: hidden } }

@media (min-aspect-ratio: 3 / 2) {
  /* The tags have gone, so this card needn't be slim. */
  .ending { right: var(--margin); bottom: var(--margin); min-width: 9rem; --most-padding: 1.1rem }

  /* A short window has room for it under the title, but not under the menu. */
  @media (height < 480px) {
    .ending { right: auto; left: var(--margin) }
  }
}
