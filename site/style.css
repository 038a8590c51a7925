@import "stet/look";
@import "./styles/board.css";
@import "./styles/panel.css";

@palette { color: #1c5aa6; gray: cool }

:root { --font-size: 14px }

.app { display: grid; grid-template-rows: auto minmax(0, 1fr); height: 100dvh }
.app > main { display: grid; min-height: 0 }

.top { display: flex; align-items: center; gap: 0.5rem; padding: 0.5rem 1rem; border-bottom: 1px solid var(--border) }
.top h1 { margin: 0; font-size: 1.15rem }

.work { display: grid; grid-template: auto minmax(0, 1fr) / minmax(0, 1fr); height: 100% }

.summary {
  display: flex;
  flex-wrap: wrap;
  align-items: center;
  gap: 0.25rem 1.75rem;
  margin: 0;
  padding: 0.55rem 1.4rem;
  border-bottom: 1px solid var(--border);
}

.summary div { display: flex; align-items: baseline; gap: 0.45rem }
.summary dt { font-weight: 400; color: var(--muted-foreground) }
.summary dd { margin: 0; font-size: 1.15rem; font-weight: 700 }

.summary .verdict {
  margin-left: auto;
  padding: 0.15rem 0.8rem;
  border-radius: 99px;
  color: var(--destructive);
  background: var(--destructive-soft);
}

.summary .verdict dd { font-size: 1rem }
.summary .verdict.ready { color: var(--success); background: var(--success-soft) }
