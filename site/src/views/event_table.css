.events {
  display: grid;
  grid-template: auto minmax(0, 1fr) / minmax(0, 1fr);
  gap: 8px;
  height: 100%;
  padding: 12px 16px 0;
  --background: var(--panel);
}

.events :global(td) { height: auto; padding-block: 3px; font-size: 12.5px; white-space: nowrap }
.event-name { color: var(--ink); font-weight: 600 }
