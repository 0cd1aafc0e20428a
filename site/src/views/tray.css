.tray { grid-area: tray; display: grid; gap: 2px; max-height: var(--stage-height); min-height: min-content }

.tool {
  display: grid;
  place-items: center;
  place-content: center;
  gap: 0;
  padding: 2px 0;
  border-radius: 8px;
  color: var(--muted-foreground);
  font-size: .72rem;
  line-height: 1.2;
  text-align: center;
  touch-action: none;
  user-select: none;
}

.tool:hover { background: #ffffff12 }
.tool[aria-pressed=true] { background: #d9a64826; color: var(--cream); box-shadow: inset 0 0 0 1px var(--brass) }
.tool :global(svg) { width: 2.4rem; height: clamp(1.4rem, 4.4dvh, 2.6rem); pointer-events: none }
.tool :global(text) { display: none }
.cord { fill: none; stroke: #edcf94; stroke-width: 2.6; stroke-linecap: round }
.wire { fill: none; stroke: #cfdde3; stroke-width: 1.5; stroke-linejoin: round }

@media (max-width: 60rem) {
  .tray { grid-template-columns: repeat(6, 1fr) }
}
