.panel {
  display: grid;
  align-content: start;
  min-height: 212px;
  padding: 2px 14px 1px;
  border: 2px solid var(--pen);
  border-radius: 14px 20px 13px 18px;
  background: var(--white);
}

header { display: flex; gap: 6px; align-items: center }
h2 { margin: 0 auto 0 0; color: var(--pen); font: italic bold 1.5rem var(--font-heading) }
.sliders, .idle { display: grid; align-content: center; min-height: 72px; margin: 0 }
label { display: flex; justify-content: space-between; align-items: center; min-height: 24px }
input { width: calc(100% - 4em); min-height: 0 }

/* There's always room for the longest wish, so the stains' buttons never move. */
.wish {
  display: flex;
  gap: 8px;
  align-items: center;
  justify-content: space-between;
  box-sizing: content-box;
  min-height: 2lh;
  margin: 0;
  padding-top: 1px;
  border-top: 1.5px dashed #d9cdb4;
  font-size: .8rem;
  line-height: 1.15;
}

.progress { flex: none; font-variant-numeric: tabular-nums }

@media (width < 360px) {
  .wish { min-height: 3lh }
}
