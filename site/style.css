@import "stet/look";
@import "./styles/board.css";
@import "./styles/panel.css";

@palette { color: #1c5aa6; gray: cool }

:root { --font-size: 14px }

.app { display: grid; grid-template: auto minmax(0, 1fr) / minmax(0, 1fr); height: 100dvh }
.app > main { display: grid; grid-template: minmax(0, 1fr) / minmax(0, 1fr) }
.toasts { --toasts-inset: auto 1rem 4rem auto }

/* In their usual corner, toasts would cover the form that they're about. */
.app:has(.running-late) .toasts { --toasts-inset: auto 22rem 4rem auto }

@media (width < 900px) {
  .app:has(.running-late) .toasts { --toasts-inset: 6.75rem auto auto 1rem }
}

/* The top bar */

.top { display: flex; align-items: center; gap: 0.25rem; padding: 0.45rem 1rem; color: #fff; background: #12305a }
.top h1 { display: flex; align-items: center; gap: 0.6rem; margin: 0 0.75rem 0 0; font-size: 1rem; font-weight: 400; color: #c3d4ee }
.top h1 img { width: 1.9rem; max-width: none }
.top > input { flex: 0 1 18rem; min-width: 0; border-color: transparent; font-size: 1.15rem; font-weight: 700; color: #fff; background: #ffffff14 }
.top > button { flex: none; color: #fff }
.top > button:disabled { color: #ffffff59; opacity: 1 }
.top > button:enabled:is(:hover, [aria-expanded="true"]) { background: #ffffff26 }
.top > :focus-visible { outline-color: #ffc94d }

/* The figures above the board */

.work { display: flex; flex-direction: column; height: 100% }

.summary {
  display: flex;
  flex-wrap: wrap;
  align-items: center;
  gap: 0.25rem 1.75rem;
  margin: 0;
  padding: 0.55rem 1.4rem;
  border-bottom: 1px solid var(--border);
}

.summary div { display: flex; align-items: baseline; gap: 0.45rem }
.summary dt { font-weight: 400; color: var(--muted-foreground) }
.summary dd { margin: 0; font-size: 1.15rem; font-weight: 700 }

.summary .verdict {
  margin-left: auto;
  padding: 0.15rem 0.8rem;
  border-radius: 99px;
  color: var(--destructive);
  background: var(--destructive-soft);
}

.summary .verdict dd { font-size: 1rem }
.summary .verdict.unchecked { color: var(--foreground); background: var(--secondary) }
.summary .verdict.ready { color: var(--success); background: var(--success-soft) }

/* Dialogs */

dialog.programme { width: min(56rem, 100vw - 1.5rem); max-width: none }
.programme .tools { margin-block: 0.75rem }
.programme .tight :is(th, td) { padding-inline: 0.75rem }

@media print {
  .programme .tools { display: none }
}

dialog.open-dialog { width: min(34rem, 100vw - 1.5rem) }
.formats { display: grid; grid-template-columns: repeat(auto-fit, minmax(13rem, 1fr)); gap: 0.6rem; margin-block: 1rem }
.formats button { display: grid; justify-content: start; gap: 0.15rem; padding: 0.8rem; border: 1px solid var(--input); border-radius: 8px; text-align: start }
.replaced { display: grid; gap: 0.3rem; margin-block: 0.6rem 1rem; padding: 0; list-style: none }
.replaced li { min-width: 0; margin: 0 }
.replaced button { display: flex; align-items: baseline; justify-content: space-between; gap: 1rem; width: 100%; padding: 0.5rem 0.8rem; border: 1px solid var(--input); border-radius: 8px; text-align: start }
.replaced b { overflow: hidden; text-overflow: ellipsis; white-space: nowrap }
.replaced small { flex: none }
.formats button:hover, .replaced button:hover { border-color: var(--ring); background: var(--selected) }

dialog.help { width: min(40rem, 100vw - 1.5rem) }
.help ol { display: grid; gap: 0.5rem; padding-left: 1.25rem }

@media (width < 1000px) {
  .top h1 span { position: absolute; width: 1px; height: 1px; overflow: hidden; clip-path: inset(50%) }
}

@media (width < 640px) {
  .top { gap: 0; padding-inline: 0.5rem }
  .top h1 { margin: 0 }
  .top h1 img { display: none }
  .top > input { font-size: 1rem }
  .top > button { width: 2.5rem; min-width: 0; padding: 0 }
  .summary { flex-wrap: nowrap; gap: 0.8rem; padding: 0.3rem 0.75rem; white-space: nowrap }
  .summary div { flex-direction: column; gap: 0; line-height: 1.2 }
  .summary dt { font-size: 0.78rem }
  .summary dd { font-size: 1rem }
  .summary .verdict { white-space: normal }
  .summary .verdict.unchecked dd { font-size: 0.85rem }
}
