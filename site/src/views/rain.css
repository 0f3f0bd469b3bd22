.rain { pointer-events: none }
.moving { stroke-width: 7.5; stroke-opacity: .88 }
.pooled { stroke-width: 8; stroke-opacity: .62 }
[data-hue="clear"] .moving { stroke-width: 6.5; stroke-opacity: .7 }
