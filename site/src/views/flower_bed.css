.flower-bed { display: grid }
figure { margin: 0 }
figcaption { display: flex; align-items: center; justify-content: center; margin-top: -6px }
figcaption span { margin-right: 4px; color: var(--pen); font: italic 1rem var(--font-heading) }
figcaption button { position: relative; width: 28px; min-width: 0; padding: 0 }
.sketch { width: 20px; height: 20px; fill: var(--white); stroke: var(--pen); stroke-width: 1.6; stroke-linejoin: round }

/* A whole flower fits in the shortest window, with paper beside it to scroll by. */
.mat { max-width: 70svh; margin-inline: auto; overflow: visible; cursor: crosshair; touch-action: none }
.mat.scrolls { touch-action: auto }
.bite { fill: var(--paper); fill-rule: evenodd; stroke: var(--paper); stroke-width: 4 }
.healing { animation: regrow 1s 11s forwards }
.lasso { fill: #fff; fill-opacity: .45; fill-rule: evenodd }
#mat-daisy .lasso { fill: var(--pen); fill-opacity: .2 }
.cut-line { stroke: var(--pen); stroke-width: 3.5; stroke-dasharray: 7 9 }
.invitation { fill: #fff; font: italic bold 23px var(--font-heading); text-anchor: middle; stroke: #a51f1c; stroke-width: 5; paint-order: stroke }

.lifted { cursor: grab; touch-action: none }
.lifted.away { opacity: 0 }
.bobbing { translate: 0 -12px; animation: hover 1s ease-in-out infinite alternate }
.bobbing, .dragged { filter: drop-shadow(0 6px 4px #0004) }
.dragged { position: fixed; z-index: 5; width: min(240px, 45vw); translate: -50% -50%; pointer-events: none }

@keyframes regrow { to { opacity: 0 } }
@keyframes hover { to { translate: 0 -20px; rotate: 3deg } }
