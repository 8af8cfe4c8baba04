<style>
  text { font-family: Helvetica, Arial, sans-serif; fill: #1f2933; }
  polyline { fill: none; stroke-linejoin: round; }
  .paper { fill: #ffffff; }
  .bold { font-weight: bold; }
  .quiet { fill: #52606d; }
  .middle { text-anchor: middle; }
  .end { text-anchor: end; }
  .grid { stroke: #1f2933; stroke-opacity: 0.09; }
  .rule { stroke: #9aa5b1; }
  .run { stroke: #14568f; stroke-width: 2.25; }
  .former { stroke: #8793a0; stroke-width: 1.25; }
  .open { fill: #ffffff; stroke: #14568f; stroke-width: 1.5; }
  .closed { fill: #14568f; }
  .band { fill: #e4572e; fill-opacity: 0.11; }
  .shortfall { fill: #f4b8a4; }
  .brink { stroke: #b93815; stroke-opacity: 0.45; stroke-width: 0.75; }
  .best { stroke: #b93815; stroke-width: 1.25; stroke-dasharray: 4 3; }
  .warning, .runs-off, .runs-on { fill: #b93815; }
</style>
