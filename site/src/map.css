svg { display: block; width: 100%; height: auto; border-radius: 0.4rem; background: #d5e6e0 }
.shoals { fill: none; stroke: #e1ece2; stroke-width: 12; stroke-linejoin: round }
.coral { fill: #ecdfb8; stroke: #9c8a5c; stroke-width: 0.4 }
.banks { stroke: #9c8a5c; stroke-width: 0.7 }
.channels { fill: #eef5ee }
.beaches { stroke: #fbf4dc; stroke-width: 3 }
.islands { fill: #b3c08a }
.pools { fill: #b3d3da; stroke: #4b8296; stroke-width: 0.35; stroke-dasharray: 1.2 1 }
