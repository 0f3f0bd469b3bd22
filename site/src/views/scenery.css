.meadow { position: absolute; width: 200%; max-width: none; animation: pass 33s linear infinite }
.blade { fill: #8fbf7f; fill-opacity: .17 }
.earth { fill: #e3cfa9 }
.pebble { stroke: #cfb688; stroke-width: 5; stroke-opacity: .6 }
.cloud { fill: #c9dbe3; stroke: #9dbccb; stroke-width: 4 }
.splashes { stroke-width: 6 }

@keyframes pass {
  to { translate: -50% }
}
