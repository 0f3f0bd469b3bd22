.trail { pointer-events: none }
.edging { stroke: var(--pen); stroke-width: 15 }
.halo { stroke: #fff; stroke-width: 12 }
.stretch { stroke-width: 7 }
circle { stroke: #fff; stroke-width: 3 }
