.arms { stroke: var(--pen); stroke-width: 3.4 }
.stalk { stroke: #6f9c45; stroke-width: 3.5 }
.reach { pointer-events: all }
.sister, .petal, .knob { cursor: grab }
.dial, .arrows, .lever { stroke: var(--pen); stroke-width: 1.8 }
.lever { stroke-dasharray: 1 6 }
.dial { fill: var(--white) }
.knob:hover .dial { fill: #ffe79a }
.waving { transform-origin: 2px -66px; animation: wave .3s ease-in-out infinite alternate }

.name {
  position: absolute;
  bottom: .6%;
  width: auto;
  min-height: 0;
  padding: 1px 12px;
  border-radius: 99px;
  color: var(--pen);
  font: italic 1rem / 1.4 var(--font-heading);
  translate: -50%;
}

.name[aria-pressed="true"] { background: var(--pen); color: var(--white) }
.name.offered { background: var(--primary); color: var(--primary-foreground) }

/* The shortest windows have the smallest picture, where full-sized names would hide each other. */
@media (height < 280px) {
  .name { padding-inline: 4px; font-size: .85rem }
}

@keyframes wave { to { rotate: 9deg } }

.star { fill: #ffd43b; stroke: #bf8408; stroke-width: 1.6; pointer-events: none }

@media (prefers-reduced-motion: no-preference) {
  .dancing { animation: hop .28s ease-out infinite alternate }
  .star { animation: burst 1.1s ease-out infinite backwards }
}

@media (prefers-reduced-motion: reduce) {
  .dancing .waving { animation: none }
}

@keyframes hop { to { translate: 0 -13px } }

@keyframes burst {
  from { translate: 0 50px; scale: 0 }
  70% { opacity: 1 }
  to { translate: 0 -12px; rotate: 70deg; opacity: 0 }
}
