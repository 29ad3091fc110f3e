@import "stet/look";

@palette { color: #0f6b5c; gray: cool }

:root {
  --radius: 6px;

  /* The diagram is dark in either color scheme, like the mimic panel in a switchroom. */
  --panel: #0f1a22;
  --panel-text: #e6eef3;
  --feed-a: #45c4f5;
  --feed-b: #b79cff;
  --stray: #93a4b0;
  --dead: #364550;
  --live: #ff5d5d;
  --safe: #5bd9a0;
  --lock: #ffe14d;
  --other-work: #b9c9d6;
}

.shell > header { padding-inline: max(min(1.5rem, 3vw), 50% - 46.5rem); }

.loss-nothing { --loss: #1f313d; --on-loss: #e6eef3; }
.loss-battery { --loss: #f3e7b3; --on-loss: #2a2100; }
.loss-feed { --loss: #f5b93c; --on-loss: #2a1c00; }
.loss-both { --loss: #f5823c; --on-loss: #2a1100; }
.loss-power { --loss: #cf2b3b; --on-loss: #fff; }

.loss {
  padding: 0.1rem 0.45rem;
  border-radius: 4px;
  background: var(--loss);
  color: var(--on-loss);
  font-size: 0.75rem;
  font-weight: 600;
  white-space: nowrap;
  print-color-adjust: exact;
}

/* Fields side by side, and a label with a control that it can't wrap. */
.fields { display: grid; grid-template-columns: repeat(auto-fit, minmax(8rem, 1fr)); gap: 0.75rem; }
.labeled { display: grid; grid-template-columns: minmax(0, 1fr); gap: 0.375rem; }

/* What the page has worked out from the fields above it. */
.callout {
  --tone: var(--muted-foreground);
  display: grid;
  justify-items: start;
  gap: 0.35rem;
  padding: 0.7rem 0.85rem;
  border: 1px solid color-mix(in srgb, var(--tone) 35%, transparent);
  border-radius: var(--radius);
  background: color-mix(in srgb, var(--tone) 7%, var(--card));
  overflow-wrap: anywhere;
}
.callout > strong { display: flex; align-items: center; gap: 0.4rem; color: var(--tone); }
.callout p, .callout ul { margin: 0; }
.callout button.small { border: 1px solid var(--tone); background: var(--card); }
.callout.is-danger { --tone: light-dark(#b91c2c, #ff8a8a); }
.callout.is-warning { --tone: light-dark(#8f5400, #f5b93c); }
.callout.is-safe { --tone: light-dark(#0f6b45, #5bd9a0); }

@media print {
  .screen-only { display: none !important; }
}
