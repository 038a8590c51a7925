/* The panel beside the board. */

.side-panel { display: flex; flex-direction: column; height: 100%; min-height: 0 }
.side-panel .content { display: flex; flex: 1; flex-direction: column; gap: 1.1rem; min-height: 0; padding: 1rem; overflow-y: auto }
.side-panel .content > * { flex: none }
.side-panel h3 { margin: 0; font-size: 1rem }
.side-panel p { margin: 0; color: var(--muted-foreground) }

/* Checks */

.check { display: grid; grid-template-columns: auto minmax(0, 1fr); gap: 0.1rem 0.6rem; align-items: center }
.check p, .check .findings { grid-column: 2 }
.check .mark { display: grid; place-content: center; width: 1.7rem; height: 1.7rem; border-radius: 50%; background: var(--secondary) }
.check.passed .mark { color: var(--success); background: var(--success-soft) }
.check.failed .mark { color: var(--destructive); background: var(--destructive-soft) }

.findings { display: grid; gap: 0.35rem; margin: 0.35rem 0 0; padding: 0; list-style: none }
.findings:empty { display: none }
.findings li { margin: 0 }

.findings button {
  width: 100%;
  padding: 0.4rem 0.6rem;
  border: 1px solid var(--border);
  border-radius: 6px;
  line-height: 1.3;
  text-align: start;
  background: var(--card);
}

.findings button:hover { background: var(--secondary) }
.findings button[aria-pressed="true"] { border-color: var(--ring); background: var(--selected) }
.late summary { color: var(--muted-foreground) }

/* One group or match */

.inspector-top { display: flex; gap: 0.25rem; padding: 0.4rem 0.5rem; border-bottom: 1px solid var(--border) }
.inspector-top input { flex: 1; min-width: 0; font-weight: 700 }

.side-panel section:not(.check) { display: grid; grid-template-columns: minmax(0, 1fr); gap: 0.4rem }
.field-grid { display: grid; grid-template-columns: repeat(2, minmax(0, 1fr)); gap: 0.6rem; align-items: end }
.field-grid .whole-row { grid-column: 1 / -1 }
.field-grid input:not([type="checkbox"]), .field-grid select, .picker { width: 100%; min-width: 0 }
.wiring-list label { display: grid; grid-template-columns: 3.6rem minmax(0, 1fr); align-items: center }
.wiring-list label > *, .inline-field > * { grid-column: auto }
.picker > span { overflow: hidden; text-overflow: ellipsis; white-space: nowrap }
.taken-choices > small { display: block; padding: 0.5rem 0.6rem 0.2rem; font-weight: 600; color: var(--muted-foreground) }
.picker.loose { border-color: var(--destructive); color: var(--destructive) }

/* Teams */

.side-panel [role="tablist"] { flex: none; min-height: 3.25rem; padding: 0 1rem }
.side-panel [role="tabpanel"] { margin: 0 }
.side-panel form { display: grid; gap: 0.5rem }
.inline-field { display: grid; grid-template-columns: minmax(0, 1fr) 3.5rem; align-items: center }

.teams { display: grid; gap: 2px; margin: 0 -0.4rem; padding: 0; list-style: none }
.teams li { display: grid; grid-template-columns: minmax(0, 1fr) auto auto; align-items: center; margin: 0; border-radius: 6px }
.teams li.followed { background: var(--selected) }
.teams input { min-height: 0; height: 2.1rem; padding: 0 0.4rem }
.teams input:not(:hover, :focus) { border-color: transparent; background: none; box-shadow: none }
.teams .games { font-weight: 400 }

.paths { grid-column: 1 / -1; display: grid; grid-template-columns: auto minmax(0, 1fr); gap: 0.3rem 0.6rem; margin: 0; padding: 0.2rem 0.5rem 0.5rem; font-size: 0.9em }
.paths dt { font-weight: 400; color: var(--muted-foreground) }
.paths dd { margin: 0 }

/* Games */

.game-list { display: grid; gap: 0.5rem; margin: 0; padding: 0; list-style: none }
.game-list li { display: grid; gap: 0.4rem; margin: 0; padding: 0.5rem; border: 1px solid var(--border); border-radius: 8px; background: var(--card) }
.game-list input, .game-list select { width: 100%; min-width: 0; min-height: 0; height: 2.1rem; padding-block: 0 }
.when { display: grid; grid-template-columns: 4.6rem minmax(0, 5fr) minmax(0, 6fr); gap: 0.3rem }

.scoreline { display: grid; grid-template-columns: minmax(0, 1fr) 2.7rem 2.7rem minmax(0, 1fr); gap: 0.3rem; align-items: center }
.scoreline span { overflow: hidden; text-overflow: ellipsis; white-space: nowrap }
.scoreline span:last-child { text-align: end }
.scoreline input { padding-inline: 0; text-align: center; font-weight: 700 }
.scoreline b { grid-column: span 2; text-align: center }
.game-list .carried-game { gap: 0.1rem; border-style: dashed; background: none }
.carried-game small { color: var(--muted-foreground) }
.side-panel p.danger { color: var(--destructive) }

.tight table { width: 100%; min-width: 0 !important; table-layout: auto }
.tight :is(th, td) { width: auto !important; height: auto; padding: 0.3rem 0.4rem }
