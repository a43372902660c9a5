.nest-drawing { display: block; width: 100%; height: auto; border-radius: calc(var(--radius) - 3px) }
.sky { fill: light-dark(#e4f1f5, #27404e) }
.sea { fill: light-dark(#b4d8e3, #4a7c90) }
.shore { fill: light-dark(#eadfc8, #7d735f) }
.hollow { fill: light-dark(#b9a888, #544b3b) }
.pebble { fill: #868d92 }
.pebble.pale { fill: #a9aeb0 }
.egg { fill: #fffdf5; stroke: #b9a888; stroke-width: .7 }
.coat { fill: #172f42 }
.chick .coat { fill: #8d8781 }
.front { fill: #fff }
.chick .front { fill: #e5e0d9 }
.eye { fill: #14293a }
.beak { fill: #f29d38 }
.stage-fledged .sky { fill: light-dark(#fdebcf, #5c4c3c) }
.stage-lost { filter: grayscale(1) brightness(.92) }
.stage-quiet { opacity: .55 }
