@import "stet/look";
@import "./layouts.css";

@palette { color: #7a3aa8; gray: warm }

:root {
  --paper: #fbf5e6;
  --white: #fffdf7;
  --pen: #3a3038;
  --font-heading: "Iowan Old Style", "Palatino Linotype", Palatino, Georgia, serif;
  --radius: 12px;
}

html, body, main { background: var(--paper) }

/* Everything is drawn with a round nib, and isn't filled unless it says so. */
.drawing {
  display: block;
  width: 100%;
  fill: none;
  stroke-linecap: round;
  stroke-linejoin: round;
  -webkit-tap-highlight-color: transparent;
}

.paused :is(.leg, .meadow, .waving, .bobbing) { animation-play-state: paused !important }
