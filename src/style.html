<style>
  text { font-family: Helvetica, Arial, sans-serif; font-size: 13px; fill: #22272e }
  .middle { text-anchor: middle }
  .end { text-anchor: end }
  .title { font-size: 24px; font-weight: bold }
  .strong { font-weight: bold }
  .quiet { fill: #5c6672 }
  .alert { fill: #b3261e }
  .measure { font-size: 12px; text-anchor: middle }
  .paper { fill: #fff }
  .rule { stroke: #c9cfd6; stroke-width: 0.7 }
  .dimension { stroke: #22272e; stroke-width: 0.8 }
  .to-scale * { vector-effect: non-scaling-stroke }

  .masking { fill: #22272e }
  .picture { fill: #cfe3ef; stroke: #22272e }
  .subtitle-line { stroke: #00798c; stroke-dasharray: 5 3 }

  .wall { fill: #8b949e }
  .room { fill: #fafaf7 }
  .screen { stroke: #22272e; stroke-width: 7 }
  .projector { fill: #22272e }
  .projector-body { fill: #c9cfd6; stroke: #22272e; stroke-width: 2 }
  .beam { fill: #ffd84d; fill-opacity: 0.3; stroke: #d9a400 }
  .platform { fill: #e0b988; stroke: #6b4a22 }
  .person { fill: #3d4a5c; stroke: #3d4a5c }
  .removed { fill: none; stroke: #b3261e; stroke-dasharray: 3 2 }
  .chair { fill: none }
  .sightline { stroke: #00798c; stroke-width: 0.8 }
  .subtitle-mark { fill: #00798c; stroke: #fff }
  .sight { fill: #00798c }
</style>
