<style>
  .center-line { stroke: #8b949e; stroke-width: 0.7; stroke-dasharray: 14 4 2 4 }
  .floor-row { fill: #e9ebee; stroke: #5c6672 }
  .tiled-row { fill: url(#platforms); stroke: #6b4a22 }
  .removed-row { fill: none; stroke: #b3261e; stroke-dasharray: 3 6 }
  .seat { fill: #fff; fill-opacity: 0.85; stroke: #3d4a5c; stroke-width: 0.7 }
  .seat-number { font-size: 11px; text-anchor: middle }
</style>
