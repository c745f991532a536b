.tray { display: flex; grid-area: tray; flex-direction: column; min-height: 0; border-right: 1px solid var(--border) }
.tray .blocks { padding: 12px 14px 6px }
.tray [role=tablist] { flex: none; margin: 0; padding-inline: 14px }
.tray [role=tab] { flex: 1; justify-content: center }
.shelf { flex: 1; overflow: auto; margin: 0; padding: 10px 14px 16px; scrollbar-width: thin }
.tray-hint { margin: 0 0 8px; color: var(--muted-foreground); font-size: 12px }
.tiles { display: grid; grid-template-columns: repeat(3, minmax(0, 1fr)); gap: 6px }
.tiles > p { grid-column: 1 / -1 }

/* A tile is a scrap of the paper, so it stays white in dark mode. */
.tile {
  position: relative; display: flex; flex-direction: column; align-items: center; justify-content: start; gap: 1px;
  width: 100%; height: 100%; padding: 7px 2px 5px; border: 1px solid var(--rule); border-radius: 8px;
  background: #fff; color: var(--ink); font-size: 11.5px; line-height: 1.2; text-align: center;
  cursor: grab; user-select: none; --figure-width: 46px; --figure-height: 36px;
}
.tile:hover { border-color: var(--pencil); box-shadow: 0 2px 6px #0002 }
.tile > :is(.figure, svg) { order: -1; margin-bottom: 3px }
.tile > svg { width: 20px; height: 20px; color: var(--pencil) }
.tile > b { position: absolute; top: 3px; left: 3px }
.tile .name { font-weight: 600; overflow-wrap: anywhere; text-wrap: balance }
.tile .solid { stroke-width: .4 }
.tile small { margin-top: auto; padding: 1px 6px; border-radius: 1em; color: var(--faint-ink); font-size: 11px }
.tile small + small { margin-top: 0 }
.tile .spares { background: #dff3e4; color: #17603a; font-weight: 700 }
.tile .left-over { background: #dcebfb; color: #174a85; font-weight: 700 }
.tile .short { background: #fde0dc; color: #a3261a; font-weight: 700 }
.new-part { grid-column: 1 / -1 }
.part-tile { position: relative }
.edit-part { position: absolute; top: 1px; right: 1px; display: grid; place-items: center; width: 24px; height: 24px; border-radius: 7px; color: var(--faint-ink) }
.edit-part:hover { background: #dcebfb }
.edit-part svg { width: 13px; height: 13px }
@media (hover: hover) {
  .part-tile:not(:hover, :focus-within) .edit-part { opacity: 0 }
}

/* Dragging from the tray */
.carried {
  position: fixed; z-index: 10; display: grid; width: max-content; max-width: 260px; margin: 12px; padding: 7px 12px;
  border-radius: 8px; background: var(--ink); box-shadow: 0 8px 24px #0004; color: #fff; line-height: 1.3; pointer-events: none;
}
.carried small { color: inherit }
.carried.refused { background: #a3261a }
.selectable.accepting::after { border-color: #1c7c45; background: #1c7c4514 }
.selectable.refusing::after { border-color: #a3261a; background: #a3261a14 }
.receiving { outline: 2px solid var(--pencil) }
.gap-above::before, li:last-child .gap-below::before { content: ""; position: absolute; inset-inline: -1.5em; z-index: 1; height: 6px; border-radius: 3px; background: var(--pencil) }
.gap-above::before { top: -2px }
.gap-below::before { bottom: -2px }
