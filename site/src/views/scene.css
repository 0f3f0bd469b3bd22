/* On a narrow screen the picture stays large enough to play with, and scrolls sideways. */
.window { overflow-x: auto; border: 2.5px solid var(--pen); border-radius: 22px 16px 24px 14px }
.picture { position: relative; min-width: 740px; overflow: hidden; background: linear-gradient(#eaf2f3, #f8f8ee) }
.scene { position: relative }
.swipe { position: absolute; top: 28px; left: 14px; margin: 0; color: #4f6f7d; font: italic .9rem var(--font-heading) }

@media (width >= 700px) {
  .swipe { display: none }
}

/* A short phone gets a smaller picture, to leave room for the controls. */
@media (width < 700px) and (orientation: portrait) {
  .picture { min-width: min(740px, 112svh) }
}

@media (width < 1020px) and (height < 560px) and (orientation: landscape) {
  .picture { min-width: min(740px, (100svh - 92px) * 2.4) }
  .swipe { display: block }
}
