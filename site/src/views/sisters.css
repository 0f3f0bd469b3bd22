.arms { stroke: var(--pen); stroke-width: 3.4 }
.stalk { stroke: #6f9c45; stroke-width: 3.5 }
.reach { pointer-events: all }
.sister, .petal, .knob { cursor: grab }
.dial, .arrows, .lever { stroke: var(--pen); stroke-width: 1.8 }
.lever { stroke-dasharray: 1 6 }
.dial { fill: var(--white) }
.knob:hover .dial { fill: #ffe79a }
.waving { transform-origin: 2px -66px; animation: wave .3s ease-in-out infinite alternate }

.name {
  position: absolute;
  bottom: .6%;
  width: auto;
  min-height: 0;
  padding: 1px 12px;
  border-radius: 99px;
  color: var(--pen);
  font: italic 1rem / 1.4 var(--font-heading);
  translate: -50%;
}

.name[aria-pressed="true"] { background: var(--pen); color: var(--white) }
.name.offered { background: var(--primary); color: var(--primary-foreground) }

@keyframes wave { to { rotate: 9deg } }
