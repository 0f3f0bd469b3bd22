/* site/layouts.css has all that depends on the window's layout. */
main {
  display: grid;
  gap: 8px;
  align-content: start;
  min-height: 100dvh;
  margin: 0 auto;
  padding: 6px 14px 10px;

  /* A stroke that begins beside a flower would otherwise select the words round it. */
  user-select: none;
  -webkit-user-select: none;
}

header { display: flex; flex-wrap: wrap; gap: 8px 16px; align-items: center; justify-content: space-between }
h1 { margin: 0; color: var(--pen); font-size: 1.9rem; font-style: italic }

.stage { display: grid; grid-template-columns: minmax(0, 1fr); gap: 8px }
.bench { display: grid; gap: 14px; align-items: start }

/* It lies over the cloud, so nothing shifts when it comes or goes. */
.put-back { position: absolute; top: 8px; right: 10px; z-index: 1; border: 2px solid var(--pen); background: var(--white); color: var(--pen) }
