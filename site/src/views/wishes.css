.thought { fill: var(--white); stroke: #9a8f98; stroke-width: 1.6 }
.granted .thought { fill: #fff3c4; stroke: #bf8408; stroke-width: 2.4 }
.cloth, .seams { stroke: var(--pen); stroke-width: 1.5 }
.check circle { fill: var(--pen) }
.check path { stroke: #fff; stroke-width: 3 }
