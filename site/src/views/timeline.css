.timeline { display: flex; padding: 0.25rem 1rem; font-size: 0.75rem; line-height: 1.25rem; }

.names, .hour { display: grid; grid-auto-rows: 1.25rem; gap: 0; }
.names { padding-right: 0.75rem; white-space: nowrap; }
.names a { color: var(--other-work); }

.hour {
  flex: 1 1 0;
  grid-template-columns: minmax(0, 1fr);
  align-items: stretch;
  min-width: 0;
  border-radius: 2px;
  cursor: pointer;
}
.hour:hover { background: #ffffff24; }
.hour[aria-pressed="true"] { z-index: 1; box-shadow: 0 0 0 2px var(--panel-text); }

.tick {
  padding-left: 3px;
  text-align: left;
  white-space: nowrap;
  font-variant-numeric: tabular-nums;
}
.cell { display: grid; padding: 2px 0.5px; }
.cell i { background: var(--loss); }
.cell .other-work { margin: 4px -0.5px; background: var(--other-work); }
