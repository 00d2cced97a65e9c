<style>
  /* The sheet has its own margins, so a browser that prints it must add none. */
  @page { margin: 0; }
  text { font-family: Helvetica, Arial, sans-serif; font-size: 35px; fill: #22303a; }
  .title { font-family: Georgia, serif; font-size: 104px; font-weight: bold; }
  .heading { font-size: 40px; font-weight: bold; }
  .footer { font-size: 27px; fill: #66737c; }
  .centered { text-anchor: middle; }
  .floor { fill: #fffdf6; stroke: #d5cfbb; stroke-width: 1.5; }
  .floor.shaded { fill: #f5f0df; }
  .wall { stroke: #22303a; stroke-width: 10; stroke-linecap: round; }
  .for-reader { color: #b8401c; }
  .for-slime { color: #27732f; }
  .for-reader text, .for-slime text, text.for-reader, text.for-slime { fill: currentColor; }
  .arrow { fill: none; stroke: currentColor; stroke-width: 7; stroke-linecap: round; stroke-linejoin: round; }
  .route { fill: none; stroke: currentColor; stroke-width: 9; stroke-linejoin: round; }
  .for-slime .route { stroke-dasharray: 14 7; }
  .stop { fill: white; stroke: currentColor; stroke-width: 4; }
  .for-reader .stop { fill: #ffe9bd; }
  .stop-number { font-size: 31px; font-weight: bold; text-anchor: middle; }
  .trap { fill: #c5eab2; }
  .label { font-size: 36px; text-anchor: middle; fill: #66737c; }
  .turn text { font-size: 30px; }
</style>
