@import "stet/look";

@palette { color: #8a6420; gray: warm; buttons: ink }

:root {
  --paper: #ece9e1;
  --white-card: #fefdf9;
  --basswood: #e5cda2;
  --straw: #ebc370;
  --brass: #be8c24;
  --graphite: #3e3a36;
  --soft-graphite: #6b655d;
  --red-pencil: #b0422c;
  --pencil-line: 1px solid rgb(62 58 54 / 0.55);
  --faint-line: 1px solid rgb(62 58 54 / 0.2);
  --lifted: 1px 2px 0 rgb(112 92 70 / 0.22), 3px 7px 14px rgb(112 92 70 / 0.16);
  --radius: 2px;
  --font-sans: "Iowan Old Style", Palatino, "Palatino Linotype", Georgia, "Liberation Serif", serif;
  --font-heading: var(--font-sans);
}

body { margin: 0; background: var(--paper); color: var(--graphite) }

/* A narrow window has the ring on top and the controls below it. */
main {
  display: grid;
  grid-template-columns: minmax(0, 1fr);
  grid-template-rows: auto auto minmax(340px, 1fr);
  min-height: 100dvh;
  background: var(--white-card);
  color: var(--graphite);
  font-variant-numeric: lining-nums tabular-nums;
}

/* A piece of white card. */
.slip { padding: 0.5rem 0.75rem; background: var(--white-card) }

dialog { border: var(--pencil-line); background: var(--white-card) }
dialog::backdrop { background: rgb(112 92 70 / 0.3) }
button.primary { background: var(--graphite); font-size: 1rem }

header.slip { display: grid; grid-template-columns: auto minmax(0, 1fr); align-items: center; gap: 0.15rem 0.6rem; padding-bottom: 0.15rem }
h1 { margin: 0; font-size: 1.25rem; font-weight: 400; line-height: 1.05 }
.motto { display: none; margin: 0.6rem 0 0; color: var(--soft-graphite); font-size: 0.95rem; font-style: italic; line-height: 1.3 }

.note {
  display: grid;
  place-content: center;
  height: 3.2rem;
  margin: 0;
  padding: 0 0.75rem;
  background: var(--white-card);
  font-size: 1rem;
  font-style: italic;
  line-height: 1.25;
  text-align: center;
  text-wrap: balance;
}

.note.alarm { color: var(--red-pencil); font-weight: 700 }

.ledger { display: block; margin: 0; font-size: clamp(0.8rem, 2vh, 1rem) }
.ledger div { display: flex; justify-content: space-between; padding: 0.12em 0; border-top: var(--faint-line) }
.ledger dt { color: var(--soft-graphite); font-size: inherit; font-style: italic; font-weight: 400 }
.ledger dd { margin: 0 }

.tools { display: grid; grid-template-columns: 1fr 1fr; gap: 0.6rem 0.25rem }
.readings { display: grid; grid-template-columns: 6rem 1fr; align-items: center; gap: 0.7rem 1rem }

/* A squarish window has room for two columns of controls. */
@media (min-width: 700px) and (aspect-ratio < 3 / 2) {
  main { grid-template-columns: minmax(0, 1fr) max(40%, 21.25rem); grid-template-rows: auto minmax(340px, 1fr) }
  header, nav { align-self: center }
  .stage, .note, .ending { grid-column: 1 / -1 }
}

/* A wide window is filled by the ring, and the cards lie on its corners. */
@media (min-aspect-ratio: 3 / 2) {
  main {
    position: fixed;
    inset: 0;
    grid-template-rows: 1fr;
    --margin: 2.4vh;

    /* In a small window the cards get slimmer, to leave room for the tags. At the far end of a
       field, and the widest lope, a tag's middle is 33.4vh from the window's. */
    --slim-card: clamp(6.75rem, 50vw - 33.4vh - 29px - var(--margin), 9rem);
    --card-width: clamp(var(--slim-card), 50vw - 53vh, max(16rem, 30vh));
    --most-padding: calc((var(--card-width) - 6.6rem) / 2);
  }

  .slip {
    position: absolute;
    z-index: 1;
    width: var(--card-width);
    --padding: min(clamp(0.4rem, 2vh, 1.1rem), var(--most-padding));
    padding: var(--padding);
    border: var(--pencil-line);
    box-shadow: var(--lifted);
  }

  header.slip { top: var(--margin); left: var(--margin); display: block; padding: var(--padding) }
  nav.slip { top: var(--margin); right: var(--margin) }
  .tools { bottom: var(--margin); left: var(--margin); grid-template-columns: minmax(0, 1fr); gap: clamp(2px, 1vh - 1px, 0.4rem) }
  .readings { right: var(--margin); bottom: var(--margin); grid-template-columns: minmax(0, 1fr) }

  .note {
    position: absolute;
    top: 30vh;
    left: calc(50% - 19vh);
    width: 38vh;
    height: 9vh;
    background: none;
    font-size: max(2.25vh, 0.72rem);
    text-shadow: 0 0 0.25em var(--paper), 0 0 0.25em var(--paper), 0 0 0.5em var(--paper);
    pointer-events: none;
  }

  /* The title gives way to the order, which shares its card. */
  @media (height < 440px) {
    h1 { font-size: min(1rem, (var(--card-width) - 2 * var(--padding)) / 8.6); white-space: nowrap }
  }

  @media (min-height: 640px) {
    h1 { font-size: min(1.9rem, var(--card-width) / 7) }
  }

  @media (min-height: 640px) and (min-width: 1080px) {
    .motto { display: block }
  }
}
