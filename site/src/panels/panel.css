.panel {
  display: flex;
  flex-direction: column;
  height: 100%;
  background: var(--paper);
  border: 1px solid var(--line);
  border-radius: 14px;
}
.panel-body { flex: 1; display: grid; grid-auto-rows: max-content; gap: 14px; padding: 16px 18px; overflow-y: auto }

hgroup { display: grid; gap: 0 }
hgroup p { font-size: 0.75rem; font-weight: 700; letter-spacing: 0.08em; text-transform: uppercase; color: var(--ours) }
h2 { font-size: 1.65rem; line-height: 1.15; outline: none; scroll-margin-top: 100vh }

footer {
  position: sticky;
  bottom: 0;
  display: grid;
  gap: 8px;
  padding: 10px 18px 14px;
  background: var(--paper);
  border-top: 1px solid var(--line);
  border-radius: 0 0 14px 14px;
}
.onward { width: 100%; min-height: 2.75rem; font-size: 1rem }

.tally { display: inline-flex; gap: 0.6em; font-variant-numeric: tabular-nums; white-space: nowrap }
.tally > span { display: inline-flex; align-items: center; gap: 0.15em }
