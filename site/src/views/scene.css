/* On a narrow screen the picture stays large enough to play with, and scrolls sideways. */
.window { container-type: inline-size; overflow-x: auto; border: 2.5px solid var(--pen); border-radius: 22px 16px 24px 14px }
.picture { position: relative; min-width: 740px; overflow: hidden; background: linear-gradient(#eaf2f3, #f8f8ee) }
.scene { position: relative }

.swipe {
  position: absolute;
  top: 28px;
  left: 14px;
  z-index: 1;
  max-width: calc(100cqw - 18px);
  margin: 0;
  color: #4f6f7d;
  font: italic .9rem var(--font-heading);
  pointer-events: none;
}

/* This keeps the words clear of "Put it back". */
@container (width < 350px) {
  .swipe.lowered { top: 52px }
}

@media (width >= 700px) {
  .swipe { display: none }
}

/* A short phone gets a smaller picture, to leave room for the controls. */
@media (width < 700px) and (orientation: portrait) {
  .picture { min-width: min(740px, 112svh) }
}

/* In a short window all of its height shows, and it's still wide enough to keep the names apart. */
@media (640px <= width < 1020px) and (height < 560px) {
  .picture { min-width: clamp(450px, (100svh - 92px) * 2.4, 740px) }
  .swipe { display: block }
}

@media (width < 640px) and (height < 560px) and (aspect-ratio > 4 / 5) {
  .picture { min-width: clamp(450px, 100svh * 2.4 - 15px, 740px) }
}
