.arms { stroke: var(--pen); stroke-width: 3.4 }
.stalk { stroke: #6f9c45; stroke-width: 3.5 }
.name { fill: var(--pen); font: italic 17px var(--font-heading); text-anchor: middle }
