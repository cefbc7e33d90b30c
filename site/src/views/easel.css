svg { display: block; width: 100%; background: white; cursor: crosshair; touch-action: none; user-select: none }
svg * { pointer-events: none }

.grid { stroke: #0004; stroke-width: 3 }
.grid-line { fill: none; stroke: #7774; stroke-width: 2 }

.drawn { fill: none; stroke-linecap: round; stroke-linejoin: round }
.drawn .rim { stroke: white }
.drawn .ink { stroke: #222 }

.lost { stroke: white; stroke-width: 10; stroke-linejoin: round; paint-order: stroke }

polyline.wet { fill: none; stroke-linecap: round; stroke-linejoin: round }
polygon.wet { fill-rule: evenodd; fill-opacity: 0.8; stroke: #222; stroke-width: 5; stroke-dasharray: 16 12 }

#spot circle { fill: none; stroke: #222; stroke-width: 7 }
#spot .halo { stroke: white; stroke-width: 19 }
#spot .dot { fill: #222; stroke: white; stroke-width: 5; paint-order: stroke }

#plate rect { fill: #fffa; stroke: #222; stroke-width: 0.4 }
#plate .aim { fill: #222 }

.cursor { fill: none; stroke: #222; stroke-width: 1px; vector-effect: non-scaling-stroke }
.cursor.halo { stroke: white; stroke-width: 3px }
