/* On a narrow screen the picture stays large enough to play with, and scrolls sideways. */
.window { overflow-x: auto; border: 2.5px solid var(--pen); border-radius: 22px 16px 24px 14px }
.picture { position: relative; min-width: 740px; overflow: hidden; background: linear-gradient(#eaf2f3, #f8f8ee) }
.scene { position: relative }
.swipe { position: absolute; top: 28px; left: 14px; margin: 0; color: #4f6f7d; font: italic .9rem var(--font-heading) }

@media (width >= 700px) {
  .swipe { display: none }
}
