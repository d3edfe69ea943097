.minimap {
  position: absolute;
  top: 4rem;
  right: 0.75rem;
  width: clamp(8.5rem, 25vmin, 15rem);
  border: 3px solid var(--paper);
  border-radius: 0.6rem;
  box-shadow: 0 0.2rem 0.8rem rgb(4 30 48 / 0.35);
  pointer-events: none;
}

.stocked { fill: #14608c }
text { fill: white; font-size: 20px; font-weight: 700; text-anchor: middle }
polyline { stroke: var(--rust); stroke-width: 2 }
#you { fill: var(--rust); stroke: white; stroke-width: 2.5 }
.ghostly { fill: #ece2ff; stroke: #6c50b4; stroke-width: 2.5 }
polyline.ghostly { stroke-dasharray: 4 4 }
