.pen { stroke: var(--pen); stroke-width: 2.6 }
.skin { fill: var(--white) }
.eye { fill: var(--pen) }
.mouth { stroke-width: 2 }
.brim { stroke: var(--pen); stroke-width: 1.8 }
.limb { stroke: var(--pen); stroke-width: 9.5 }
.limb-inside { stroke: var(--white); stroke-width: 5.5 }
.stripe { stroke-width: 6; stroke-linecap: butt }

.leg { transform-origin: 2px -45px; animation: stride .42s ease-in-out infinite alternate }
.leg:nth-child(even) { animation-direction: alternate-reverse }

@keyframes stride {
  from { rotate: -8deg }
  to { rotate: 8deg }
}
