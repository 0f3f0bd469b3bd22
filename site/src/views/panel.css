.panel {
  display: grid;
  gap: 3px;
  align-content: start;
  min-height: 212px;
  padding: 8px 14px;
  border: 2px solid var(--pen);
  border-radius: 14px 20px 13px 18px;
  background: var(--white);
}

header { display: flex; gap: 6px; align-items: center }
h2 { margin: 0 auto 0 0; color: var(--pen); font: italic bold 1.5rem var(--font-heading) }
.sliders, .idle { display: grid; align-content: center; min-height: 78px; margin: 0 }
label { display: flex; justify-content: space-between; align-items: center; min-height: 26px }
input { width: calc(100% - 4em); min-height: 0 }
