.week {
  padding: 0.5rem 1rem 0.75rem;
  border-radius: 12px;
  background: var(--panel);
  color: var(--panel-text);
  font-size: 0.8rem;
  print-color-adjust: exact;
}

.day {
  display: grid;
  grid-template-columns: 5.5rem minmax(0, 1fr);
  align-items: center;
  min-height: 2rem;
}
.day + .day { border-top: 1px solid var(--dead); }

.scale { display: grid; grid-template-columns: repeat(8, 1fr); color: var(--stray); }

.lanes {
  display: grid;
  grid-template-columns: repeat(24, minmax(0, 1fr));
  grid-auto-flow: dense;
  gap: 3px 0;
  align-self: stretch;
  padding-block: 4px;
  background: linear-gradient(to right, #ffffff14 1px, transparent 1px) 0 0 / 12.5%;
}

a {
  padding: 0.1rem 0.4rem;
  overflow: hidden;
  border: 1px dashed var(--stray);
  border-radius: 4px;
  color: inherit;
  font-weight: 600;
  text-decoration: none;
  text-overflow: ellipsis;
  white-space: nowrap;
}
/* This has room for just the permit's number. */
.one-hour { padding-inline: 0; text-align: center; }
.submitted, .approved, .in_progress, .overdue, .closed, .expired { border-color: transparent; color: var(--panel); }
.submitted { background: var(--lock); }
.approved { background: var(--safe); }
.in_progress { background: var(--feed-a); }
.overdue { background: var(--live); }
.closed, .expired { background: var(--stray); }
