/* These wrap as one, so Undo is beside Pause in any window. */
.buttons { display: flex; gap: inherit }

/* A touch screen's buttons are larger, and a phone has to fit them on one line with the weather. */
@media (width < 440px) {
  .row { gap: 4px }
  .buttons { gap: 0 }
  .buttons button { width: 40px; min-width: 0 }
  .segmented button { padding-inline: 7px }
}
