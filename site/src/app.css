/* The page narrows in a short window, so that the flowers stay in sight below the ants. */
main {
  display: grid;
  grid-template-columns: minmax(0, 1fr);
  gap: 8px;
  align-content: start;
  min-height: 100dvh;
  max-width: clamp(1020px, (100dvh - 50px) * 1.5, 1700px);
  margin: 0 auto;
  padding: 6px 14px 10px;

  /* A stroke that begins beside a flower would otherwise select the words round it. */
  user-select: none;
  -webkit-user-select: none;
}

header { display: flex; flex-wrap: wrap; gap: 8px 16px; align-items: center; justify-content: space-between }
h1 { margin: 0; color: var(--pen); font-size: 1.9rem; font-style: italic }

.stage { position: relative; display: grid; grid-template-columns: minmax(0, 1fr); gap: 8px }
.bench { display: grid; grid-template-columns: minmax(0, 1fr) 340px; gap: 14px; align-items: start }

/* It lies over the cloud, so nothing shifts when it comes or goes. */
.put-back { position: absolute; top: 8px; right: 10px; z-index: 1; border: 2px solid var(--pen); background: var(--white); color: var(--pen) }

@media (width < 1020px) {
  .bench { grid-template-columns: minmax(0, 1fr) }
}

/* On a phone the flowers and the controls scroll under the ants, who stay in sight. */
@media (width < 700px) and (orientation: portrait) {
  .stage { position: sticky; top: 0; z-index: 2; background: var(--paper) }
  .bench :global(:is(button, input)) { scroll-margin-top: min(390px, 46svh + 84px) }
}

/* On its side, a phone has no room under the ants, so the rest scrolls beside them. */
@media (640px <= width < 1020px) and (height < 560px) {
  main { grid-template-columns: minmax(265px, 1fr) minmax(0, 340px) }
  header { grid-column: 1 / -1 }
  .stage { position: sticky; top: 0; place-self: start center; width: min(100%, 100svh * 2.4 - 10px) }
}

/* With no room under the ants or beside them, they scroll away with the rest. */
@media (width < 640px) and (height < 560px) and (aspect-ratio > 4 / 5) {
  .stage { position: relative }
  .bench :global(:is(button, input)) { scroll-margin-top: 0 }
}
