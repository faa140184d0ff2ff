<style>
  text { font-family: Helvetica, Arial, sans-serif; font-size: 13px; fill: #22272e }
  .middle { text-anchor: middle }
  .end { text-anchor: end }
  .title { font-size: 24px; font-weight: bold }
  .strong { font-weight: bold }
  .quiet { fill: #5c6672 }
  .alert { fill: #b3261e }
  .measure { font-size: 12px; text-anchor: middle }
  .paper { fill: #fff }
  .rule { stroke: #c9cfd6; stroke-width: 0.7 }
  .dimension { stroke: #22272e; stroke-width: 0.8 }
  .to-scale * { vector-effect: non-scaling-stroke }

  .masking { fill: #22272e }
  .picture { fill: #cfe3ef; stroke: #22272e }
  .subtitle-line { stroke: #00798c; stroke-dasharray: 5 3 }
</style>
