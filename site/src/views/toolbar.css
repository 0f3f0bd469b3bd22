/* These wrap as one, so Undo is beside Pause in any window. */
.buttons { display: flex; gap: inherit }
