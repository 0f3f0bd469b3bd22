/* She's drawn small, so she needs a thicker pen, and quicker steps to keep up. */
.pip { --nib: 4.6; --stride: .24s }
.tag { fill: var(--pen); font: italic 13px var(--font-heading); text-anchor: middle }
.glow { cursor: pointer }
.hurrying { --stride: .1s }
.heart { fill: #f2668b; animation: float .75s ease-out forwards }

.shaft { fill: #4aa3d8; fill-opacity: .45; stroke: #17658f; stroke-width: 2; stroke-dasharray: 5 6 }
.pool { fill: #4aa3d8; stroke: #17658f; stroke-width: 2 }
.sign { fill: #17658f }
.leak text { fill: #fff; font: italic bold 19px var(--font-heading); text-anchor: middle }

.rainbow path {
  stroke-width: 21;
  stroke-opacity: .34;
  stroke-linecap: butt;
  stroke-dasharray: 1;
  animation: draw 1.6s ease-out backwards;
}

@media (prefers-reduced-motion: reduce) {
  .rainbow path { animation: none }
}

@keyframes float { to { translate: 0 -40px } }
@keyframes draw { from { stroke-dashoffset: 1 } }
