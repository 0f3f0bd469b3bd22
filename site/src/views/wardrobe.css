p { margin: 0; padding-top: 5px; border-top: 1.5px dashed #d9cdb4; color: var(--muted-foreground); font-size: .82rem }
.garments { display: grid; grid-template-columns: repeat(5, 1fr) }
button { display: grid; gap: 2px; justify-content: center; justify-items: center; padding: 5px 0 0; font-size: .8rem }
.blot { width: 20px; height: 20px; border: 1.5px solid var(--pen); border-radius: 0 50% 50%; rotate: 45deg; transition: background-color .4s }

.trail { pointer-events: none }
.edging { stroke: var(--pen); stroke-width: 15 }
.halo { stroke: #fff; stroke-width: 12 }
.stretch { stroke-width: 7 }
circle { stroke: #fff; stroke-width: 3 }
