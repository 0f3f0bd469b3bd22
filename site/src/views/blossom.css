.poppy { --light: #f4574a; --dark: #e93e33; --line: #a51f1c; --heart: #33272e; --pollen: #33272e }
.cornflower { --light: #5b92f2; --dark: #4079e6; --line: #22459f; --heart: #4b3496; --pollen: #2c2f86 }
.buttercup { --light: #ffdb4a; --dark: #fbcb26; --line: #bf8408; --heart: #9dba3c; --pollen: #e08b12 }
.daisy { --light: #fff; --dark: #f8f3ee; --line: #988b96; --heart: #f9c52c; --pollen: #eaa616 }

.leaf { fill: var(--light); stroke: var(--line); stroke-width: 2 }
.leaf.darker { fill: var(--dark) }
.streaks { stroke: var(--line); stroke-width: 5; stroke-opacity: .16 }
.blush { fill: var(--heart); fill-opacity: .3 }
.stamens { stroke: var(--pollen); stroke-width: 5.5; stroke-dasharray: 0 1 }
.heart { fill: var(--heart); stroke: var(--pollen); stroke-width: 2 }
.star { stroke: #fff; stroke-opacity: .55; stroke-width: 2 }
.cut-edge { fill-rule: evenodd; stroke: var(--line); stroke-width: 3; pointer-events: all }
