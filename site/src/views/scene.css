/* On a narrow screen the picture slides sideways. site/layouts.css says how wide it is. */
.window { container-type: inline-size; overflow-x: auto; border: 2.5px solid var(--pen); border-radius: 22px 16px 24px 14px }
.picture { position: relative; overflow: hidden; background: linear-gradient(#eaf2f3, #f8f8ee) }
.scene { position: relative }

.swipe {
  position: absolute;
  top: 28px;
  left: 14px;
  z-index: 1;
  max-width: calc(100cqw - 18px);
  margin: 0;
  color: #4f6f7d;
  font: italic .9rem var(--font-heading);
  pointer-events: none;
}

/* This keeps the words clear of "Put it back". */
@container (width < 350px) {
  .swipe.lowered { top: 52px }
}
