.opener { margin-left: auto }

/* Its top is fixed, so that the tabs don't move when a longer page is turned to. */
.album {
  --top: max(8px, 50dvh - 330px);
  width: min(700px, 100vw - 16px);
  max-width: none;
  max-height: calc(100dvh - 8px - var(--top));
  margin: var(--top) auto auto;
  padding: 12px 18px;
  border: 2.5px solid var(--pen);
  background: var(--paper);
  color: var(--pen);
}

.album > :global(*) { margin-block: 0 }
.album > .alert { margin-bottom: 6px }
header { display: flex; align-items: center; justify-content: space-between }
h2 { margin: 0; font: italic bold 1.6rem var(--font-heading) }

.frames { display: grid; grid-template-columns: repeat(3, minmax(0, 1fr)); gap: 12px 16px; margin: 10px 0 0; padding: 0; list-style: none }
li { display: grid; align-content: start; justify-items: center; margin: 0; font-size: .85rem; line-height: 1.25; text-align: center }
strong { margin-top: 4px; font: italic bold 1.1rem var(--font-heading) }
small { color: var(--muted-foreground); font-size: .78rem }

.frame { box-sizing: border-box; width: min(100%, 140px); aspect-ratio: 1; border-radius: 6px }
.vacant { display: grid; place-content: center; border: 2px dashed #c2b393; color: #a8976f; font: italic 2.6rem var(--font-heading) }
.portrait { border: 5px double #bf8408; background: linear-gradient(#eaf2f3, #fff3c4); box-shadow: 0 2px 5px #0003 }
.portrait :global(.leg) { animation: none }
.portrait .pen { stroke: var(--pen); stroke-width: 3.4 }
.shadow { fill: #e3cfa9 }

.standing { display: flex; gap: 10px; align-items: center; justify-content: center; max-width: none; min-height: 56px; margin: 6px 0 0; font: italic 1rem var(--font-heading) }
.seal { flex: none; width: 56px; rotate: -10deg }
.scallops { stroke: #b3261e; stroke-width: 12; stroke-dasharray: 0 1 }
.wax { fill: #b3261e }
.rim { stroke: #ffe79a; stroke-width: 1.4 }
.seal text { fill: #ffe79a; font: bold 22px var(--font-heading); text-anchor: middle }

@media (width < 560px) {
  .album { --top: 8px; padding: 10px 12px }
  .frames { grid-template-columns: repeat(2, minmax(0, 1fr)); gap: 10px }
  .frame { width: min(100%, 112px) }
}
