@import "stet/look";

@palette { color: #0f6b5c; gray: cool }

:root {
  --radius: 6px;

  /* The diagram is dark in either color scheme, like the mimic panel in a switchroom. */
  --panel: #0f1a22;
  --panel-text: #e6eef3;
  --feed-a: #45c4f5;
  --feed-b: #b79cff;
  --stray: #93a4b0;
  --dead: #364550;
  --live: #ff5d5d;
  --safe: #5bd9a0;
  --lock: #ffe14d;
  --other-work: #b9c9d6;
}

.loss-nothing { --loss: #1f313d; --on-loss: #e6eef3; }
.loss-battery { --loss: #f3e7b3; --on-loss: #2a2100; }
.loss-feed { --loss: #f5b93c; --on-loss: #2a1c00; }
.loss-both { --loss: #f5823c; --on-loss: #2a1100; }
.loss-power { --loss: #cf2b3b; --on-loss: #fff; }
