<style>
  .change { stroke: #1f2933; stroke-width: 2.25; }
  .change-open { fill: #ffffff; stroke: #1f2933; stroke-width: 1.5; }
  .change-closed { fill: #1f2933; }
  .zero { stroke: #52606d; stroke-width: 1.5; }
  .more-band { fill: #dfcdf0; }
  .more { fill: #6f2da8; }
  .less-band { fill: #c4e8d4; }
  .less { fill: #14714a; }
</style>
