.diagram { display: block; width: 100%; background: var(--panel); user-select: none; }

text { fill: var(--panel-text); font-size: 13px; text-anchor: middle; dominant-baseline: central; }

.from_a { --charge: var(--feed-a); }
.from_b { --charge: var(--feed-b); }
.from_both { --charge: var(--panel-text); }
.stray { --charge: var(--stray); }
.dead { --charge: var(--dead); }

.wire { fill: none; stroke: var(--charge); stroke-width: 3; transition: stroke 0.25s; }
.wire.cord { stroke-width: 2; }
.wire.stray, .stray rect { stroke-dasharray: 4 3; }

.live-path {
  fill: none;
  stroke: var(--live);
  stroke-width: 14;
  stroke-linejoin: round;
  opacity: 0.6;
}

.equipment rect {
  fill: color-mix(in srgb, var(--charge) 14%, var(--panel));
  stroke: var(--charge);
  stroke-width: 1.5;
}
.equipment text { font-weight: 600; }
.equipment.dead text { fill: var(--stray); }

.work-tag { color: var(--safe); }
.work-tag.is-live { color: var(--live); }
.work-tag rect { fill: currentColor; }
.work-tag .ring { fill: none; stroke: currentColor; stroke-width: 3; }
.work-tag text { fill: var(--panel); font-size: 11px; font-weight: 700; }

.rack rect { fill: var(--loss); transition: fill 0.25s; }
.rack text { fill: var(--on-loss); font-size: 12px; }
.rack .rack-number { font-size: 14px; font-weight: 700; }
.rack .rack-loss { font-size: 10.5px; font-weight: 600; }
.rack.loss-nothing .rack-loss { fill: var(--safe); }

.breaker { outline: none; opacity: 1; cursor: default; }
.breaker[aria-disabled="false"] { cursor: pointer; }
.target { fill: transparent; }
.breaker[aria-disabled="false"]:hover .target { fill: #ffffff24; }
.breaker:focus-visible .target { stroke: var(--panel-text); stroke-width: 2; }
.gap { fill: var(--panel); }
.terminal { fill: var(--panel-text); }
.blade {
  stroke: var(--panel-text);
  stroke-width: 3;
  stroke-linecap: round;
  transform-origin: -12px 0;
}
.open .blade { rotate: -33deg; }
.tag { fill: transparent; }
.breaker text { font-size: 12px; font-weight: 600; }
.open text { fill: var(--panel); }
.open .tag { fill: var(--other-work); }
[aria-pressed="true"] .tag { fill: var(--lock); }
[aria-pressed="true"] .blade { stroke: var(--lock); }

@media (prefers-reduced-motion: no-preference) {
  .blade { transition: rotate 0.2s; }
  .live-path { animation: throb 1.1s ease-in-out infinite alternate; }
}

@keyframes throb { to { opacity: 0.3; } }

/* This leaves room for the zoom buttons. */
@media (max-width: 40rem) {
  .diagram { padding-bottom: 1.5rem; }
}
