/* The diagram. The sizes in pixels here go with those in src/board/layout.stet. */

[data-hue="0"] { --hue: light-dark(#33435c, #b9c6db) }
[data-hue="1"] { --hue: light-dark(#1f6fd0, #6fb0ff) }
[data-hue="2"] { --hue: light-dark(#0b8073, #45cdbb) }
[data-hue="3"] { --hue: light-dark(#8446cf, #c09bff) }
[data-hue="4"] { --hue: light-dark(#b85a10, #ffab66) }
[data-hue="5"] { --hue: light-dark(#b93385, #f78fcb) }
[data-hue="6"] { --hue: light-dark(#5c7d12, #aed15a) }

.frame { position: relative; display: grid; flex: 1; min-width: 0; min-height: 0 }

.board {
  position: relative;
  overflow: clip;
  min-width: 0;
  touch-action: none;
  user-select: none;
  cursor: grab;
  background: radial-gradient(light-dark(#cfd8e6, #2a3240) 1px, transparent 1.2px) 0 0 / 22px 22px
    light-dark(#f0f4f9, #12161d);
}

.sheet { --edge: light-dark(#c5cfde, #3a4454); position: absolute; transform-origin: 0 0; font-size: 15px; line-height: 1.2; print-color-adjust: exact }

.heading { position: absolute; top: 4px; display: flex; align-items: center; gap: 3px; min-width: 200px; height: 30px; white-space: nowrap }
.heading:has(h2) { min-width: 164px }
.heading h2 { margin: 0 auto 0 0; font-size: 15px }

/* Cards */

.stage, .rank {
  position: absolute;
  border-radius: 8px;
  background: var(--card);
  box-shadow: 0 0 0 1px var(--edge), 0 2px 5px #10203a18;
}

.stage { display: grid; grid-template: 30px auto / minmax(0, 1fr) 18px 38px; width: 200px }
.stage[data-hue="0"] { grid-template-columns: minmax(0, 1fr) 18px 57px }

.board .stage .title {
  grid-column: 1 / -1;
  display: flex;
  align-items: center;
  justify-content: space-between;
  gap: 6px;
  width: 100%;
  height: 28px;
  min-height: 0;
  padding: 0 9px;
  border-radius: 8px 8px 0 0;
  white-space: nowrap;
  color: var(--card);
  background: var(--hue);
}

.board .stage[data-hue="0"] .title { color: var(--foreground); background: light-dark(#e3e9f2, #2b3442) }
.title b, .seat span { overflow: hidden; text-overflow: ellipsis }
.title small { font-size: 13px; color: inherit; font-variant-numeric: tabular-nums }

.places { grid-column: 3 }

.seat, .place {
  position: relative;
  display: flex;
  align-items: center;
  gap: 4px;
  width: 100%;
  height: 26px;
  white-space: nowrap;
}

.seat { justify-content: space-between; padding: 0 3px 0 11px; color: var(--muted-foreground) }
.place { justify-content: start; padding: 0 0 0 4px; font-size: 13px; font-weight: 600; color: var(--hue) }

/* The sockets that wires plug into. */
.seat::before, .place::after {
  content: "";
  position: absolute;
  top: calc(50% - 5px);
  box-sizing: border-box;
  width: 10px;
  height: 10px;
  border: 2px solid var(--card);
  border-radius: 50%;
  background: var(--hue, light-dark(#33435c, #b9c6db));
}

.seat::before { left: -5px }
.place::after { right: -5px }
.seat.loose, .place.loose { color: var(--destructive) }

.seat.loose::before, .place.loose::after {
  border-color: var(--destructive);
  background: var(--card);
  box-shadow: 0 0 0 4px color-mix(in srgb, var(--destructive) 25%, transparent);
}

.rank { width: 164px; height: 34px }
.rank .seat { height: 34px; padding: 0 4px 0 40px }

.rank > b {
  position: absolute;
  z-index: 1;
  pointer-events: none;
  top: 5px;
  left: 10px;
  display: grid;
  place-content: center;
  width: 24px;
  height: 24px;
  border-radius: 50%;
  font-size: 13px;
  background: var(--secondary);
}

.rank[data-rank="1"] > b { color: #3d2c00; background: #f5c842 }
.rank[data-rank="2"] > b { color: #252b33; background: #c9d1dc }
.rank[data-rank="3"] > b { color: #3a1d05; background: #e2a672 }

/* Wires */

.wires { position: absolute; inset: 0; width: 100%; height: 100%; overflow: visible }
.wires path { fill: none }
.wire .line { stroke: var(--hue); stroke-width: 2 }
.wire.loser .line { stroke: light-dark(#7b89a0, #7f8ca1); stroke-dasharray: 5 3 }

/* Drawing a wire */

.sheet, .wires { pointer-events: none }
.heading, .stage, .rank { pointer-events: auto }
.board button.seat, .board button.place { min-height: 0; border-radius: 4px; cursor: grab }
.seat.team { color: var(--foreground) }
.board .seat:hover, .board .place:hover { background: var(--secondary) }
.board .place[aria-pressed="true"] { color: var(--primary-foreground); background: var(--primary) }

.wiring .seat:not(.open) { opacity: 0.4 }
.board.wiring .seat.open { cursor: pointer }
.board.wiring .seat.open.loose { color: var(--success); background: var(--success-soft) }
.board.wiring .seat.open.aimed { color: var(--primary-foreground); background: var(--primary) }
.wiring .seat.open::before { border-color: var(--success-mark); box-shadow: none }

.in-hand path { stroke: var(--primary-text); stroke-width: 3.5; stroke-linecap: round }
.in-hand circle { fill: var(--primary-text) }

.dragged-name {
  position: absolute;
  padding: 4px 10px;
  border-radius: 99px;
  translate: 10px 10px;
  white-space: nowrap;
  color: var(--primary-foreground);
  background: var(--primary);
}

/* What the checks have found, and what's being looked at */

.wire { transition: opacity 0.15s }
.faded .wire:not(.lit) { opacity: 0.16 }
.wire.lit .line { stroke-width: 3.5 }
.wire.short .line { stroke: var(--destructive); stroke-width: 3 }
.stage:has(.flag) { box-shadow: 0 0 0 2px #ffc94d }
.stage.lit, .rank.lit { box-shadow: 0 0 0 2.5px var(--ring), 0 4px 14px #10203a40 }

.rest rect { fill: var(--card); stroke: var(--input) }
.rest text { font-size: 12.5px; font-weight: 600; text-anchor: middle; dominant-baseline: central; fill: var(--foreground) }
.rest.short rect { fill: var(--destructive-fill); stroke: none }
.rest.short text { fill: var(--destructive-foreground) }

.stage .notes { position: absolute; bottom: -13px; left: 50%; z-index: 1; display: flex; gap: 3px; translate: -50%; pointer-events: none }
.stage .notes span { padding: 1px 8px; border-radius: 99px; font-size: 12.5px; font-weight: 600; white-space: nowrap }
.carries { color: var(--card); background: var(--hue) }
.flag { color: #432c00; background: #ffc94d }

.wire .grip { stroke: transparent; stroke-width: 12; pointer-events: stroke; cursor: pointer }
.wire:hover .line { stroke-width: 4 }

/* Adding and moving cards */

.heading > button { min-height: 0; height: 26px; gap: 1px; font-size: 13px }
.heading > .round { margin-right: auto; padding: 0 2px; font-size: 15px; font-weight: 700 }
.heading > .round svg { width: 13px; height: 13px }
.heading > .add { padding: 0 4px; border: 1px solid var(--edge); color: var(--primary-text); background: var(--card) }
.heading > .add:hover { background: var(--selected) }

.vacant {
  position: absolute;
  top: 44px;
  box-sizing: border-box;
  width: 200px;
  margin: 0;
  padding: 24px 16px;
  border: 2px dashed var(--edge);
  border-radius: 8px;
  text-align: center;
  color: var(--muted-foreground);
}

.stage.lifted { opacity: 0.45 }
.landing { position: absolute; width: 200px; height: 4px; margin-top: -2px; border-radius: 2px; background: var(--primary-text) }

.hint {
  position: absolute;
  inset: auto 8.5rem 0.7rem 1rem;
  display: flex;
  align-items: center;
  gap: 0.5rem;
  width: fit-content;
  padding: 0.4rem 0.75rem;
  border-radius: 8px;
  pointer-events: none;
  color: var(--muted-foreground);
  background: light-dark(#f0f4f9e0, #12161de0);
}

.hint p { margin: 0 }
.hint button { flex: none; pointer-events: auto }
.hint.holding { color: var(--foreground); background: var(--popover); box-shadow: 0 0 0 1px var(--ring), 0 4px 14px #10203a30 }

.seat.lit { font-weight: 700; color: var(--foreground) }

/* Trial results */

.seat b { flex: none; font-variant-numeric: tabular-nums }
.stage:not([data-hue="0"]) .seat b::after { content: " p"; font-size: 12px; font-weight: 400 }
.crossing path { fill: none; stroke: var(--hue); stroke-width: 0.8; opacity: 0.28 }
.crossing .taken { stroke-width: 1.5; opacity: 0.7 }
.crossing .taken.lit { stroke-width: 3; opacity: 1 }

@media (width < 640px) {
  .hint:not(.holding) { display: none }
  .hint.holding { inset: auto 0.5rem 0.5rem; z-index: 2; font-size: 0.85rem }
}

@media print {
  .hint, .heading > .add { display: none }
}
