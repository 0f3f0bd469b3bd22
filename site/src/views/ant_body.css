.pen { stroke: var(--pen); stroke-width: var(--nib, 2.6) }
.skin { fill: var(--white) }
.eye { fill: var(--pen) }
.mouth { stroke-width: 2; pointer-events: none }
.grin { fill: var(--pen) }
.brim { stroke: var(--pen); stroke-width: 1.8 }
.limb { stroke: var(--pen); stroke-width: 9.5 }
.limb-inside { stroke: var(--white); stroke-width: 5.5 }
.stripe { stroke-width: 6; stroke-linecap: butt }

.head { transform-origin: 8px -74px; transition: rotate .15s }
.bowing { rotate: 25deg }
.leg { transform-origin: 2px -45px; animation: stride var(--stride, .42s) ease-in-out infinite alternate }
.leg:nth-child(even) { animation-direction: alternate-reverse }

@keyframes stride {
  from { rotate: -8deg }
  to { rotate: 8deg }
}
