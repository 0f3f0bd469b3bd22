/* She's drawn small, so she needs a thicker pen, and quicker steps to keep up. */
.pip { --nib: 4.6; --stride: .24s }
.tag { fill: var(--pen); font: italic 13px var(--font-heading); text-anchor: middle }
.glow { cursor: pointer }
.hurrying { --stride: .1s }
.heart { fill: #f2668b; animation: float .75s ease-out forwards }

.rainbow path {
  stroke-width: 21;
  stroke-opacity: .34;
  stroke-linecap: butt;
  stroke-dasharray: 1;
  animation: draw 1.6s ease-out backwards;
}

@keyframes float { to { translate: 0 -40px } }
@keyframes draw { from { stroke-dashoffset: 1 } }
