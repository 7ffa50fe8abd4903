/* In a narrow window the bales are beside the title, and the words go under both. */
.docket { display: contents }
h2 { display: none; margin: 0; font-size: 0.95rem; font-weight: 700 }
ol { display: flex; justify-content: end; gap: 1px; margin: 0; padding: 0; list-style: none }

li {
  position: relative;
  flex: 0 1 1.3rem;
  min-width: 0;
  margin: 0;
  border: var(--faint-line);
  font-size: 0.75rem;
  line-height: 1.4;
  text-align: center;
}

.initial::before { content: attr(data-letter) }
li.stacked { border: var(--pencil-line); background: var(--straw) }
li[aria-current] { border: 1px solid var(--graphite); background: var(--graphite); color: var(--white-card) }
li.wrong { border: 1px solid; background: linear-gradient(to top left, transparent 46%, currentColor 46% 54%, transparent 54%); color: var(--red-pencil) }

p { grid-column: 1 / -1; margin: 0; color: inherit; font-size: 0.85rem; font-style: italic; line-height: 1.2; text-align: right }
p.off { color: var(--red-pencil) }

@media (min-aspect-ratio: 3 / 2) {
  .docket { display: grid; gap: clamp(2px, 2vh - 6px, 0.4rem); margin-top: clamp(3px, 3vh - 8px, 0.7rem) }
  ol { display: grid; grid-template-columns: repeat(7, minmax(0, 1fr)); gap: clamp(1px, 0.3vh, 3px) }
  li { font-size: clamp(0.7rem, 1.8vh, 1rem); line-height: 1.2 }
  p { font-size: clamp(0.72rem, 2vh, 0.95rem); line-height: 1.15; text-align: left }
}

@media (min-aspect-ratio: 3 / 2) and (min-height: 560px) {
  h2 { display: block }
}
