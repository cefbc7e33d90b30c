svg { display: block; width: 100%; background: white }

.grid { stroke: #0004; stroke-width: 3 }
.grid-line { fill: none; stroke: #7773; stroke-width: 2 }
