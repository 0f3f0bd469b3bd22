.finale, .finale-meadow { pointer-events: none }
.sunlight { fill: #ffe79a; fill-opacity: .4 }
.stem { stroke: #6f9c45; stroke-width: 5 }
.string { stroke: var(--pen); stroke-width: 2 }
.mount { fill: var(--white); stroke: #bf8408; stroke-width: 3 }
.peg { stroke: #b3261e; stroke-width: 5 }
.card-on-string { --nib: 3.6 }
.card-on-string :global(.leg) { animation: none }

@media (prefers-reduced-motion: no-preference) {
  .sunlight { animation: appear 1.5s backwards }
  .sprout { animation: grow 1.4s cubic-bezier(.3, 1.4, .6, 1) backwards }
  .card-on-string { animation: swing 3s ease-out backwards }
  .confetti { animation: flutter 3s linear infinite backwards }
}

@keyframes appear { from { opacity: 0 } }
@keyframes grow { from { scale: 0 } }

@keyframes swing {
  from { scale: 0; rotate: 40deg }
  20% { scale: 1; rotate: -20deg }
  45% { rotate: 11deg }
  70% { rotate: -5deg }
}

@keyframes flutter {
  from { opacity: 0 }
  15%, 80% { opacity: 1 }
  to { translate: -50px 170px; rotate: 400deg; opacity: 0 }
}
