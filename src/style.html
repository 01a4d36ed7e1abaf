<style>
  text { font-family: Helvetica, Arial, sans-serif; fill: #1d2733; }
  polyline { fill: none; stroke-linejoin: round; }
  polygon { stroke-linejoin: round; }

  .title, .heading, .place { font-weight: bold; }
  .equipment { font-style: italic; }
  .place, .equipment { stroke: #e9eef2; stroke-width: 4; stroke-linejoin: round; paint-order: stroke; }

  .main { color: #c8203f; }
  .step_free { color: #0b5fd0; }
  .inside { color: #f7cd6b; }
  .outside { color: #ffffff; }

  .banner rect { fill: currentColor; }
  .banner text { fill: #ffffff; }
  .warning rect { fill: #fff1e6; stroke: #d9480f; stroke-width: 2; }
  .closures rect { fill: #eef1f4; }

  .plate { fill: #dce4ea; fill-opacity: 0.72; stroke: #8798a6; }
  .plate-edge { fill: #93a4b2; stroke: #8798a6; }
  .grid { stroke: #cbd5dd; }
  .kerb { stroke: #77838e; stroke-width: 14; }
  .corridor { stroke: currentColor; stroke-width: 12; }
  .tile { fill: currentColor; stroke: #5b6773; stroke-width: 1.4; }
  .shaft { fill: #4db6ac; fill-opacity: 0.4; stroke: #1b7f76; }
  .stairs { fill: #ffffff; stroke: #55616d; stroke-width: 1.2; }
  .escalator { fill: #e3d9f3; stroke: #6a4fa0; stroke-width: 1.2; }
  .closed { fill: #c9ced3; fill-opacity: 0.4; stroke: #7c858d; stroke-dasharray: 4 3; }

  .glyph { fill: none; stroke: #ffffff; stroke-width: 2; stroke-linecap: round; stroke-linejoin: round; }
  .route { stroke: currentColor; stroke-width: 6; stroke-linecap: round; }
  .route-behind { stroke: currentColor; stroke-width: 5; stroke-linecap: round; stroke-dasharray: 0.1 9; }
  .arrow { fill: currentColor; }
  .badge { fill: currentColor; stroke: #ffffff; stroke-width: 2; }
  .number { fill: #ffffff; font-weight: bold; text-anchor: middle; }
</style>
