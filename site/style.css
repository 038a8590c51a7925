@import "stet/look";
@import "./styles/board.css";

@palette { color: #1c5aa6; gray: cool }

:root { --font-size: 14px }

.app { display: grid; grid-template-rows: auto minmax(0, 1fr); height: 100dvh }
.app > main { display: grid; min-height: 0 }

.top { display: flex; align-items: center; gap: 0.5rem; padding: 0.5rem 1rem; border-bottom: 1px solid var(--border) }
.top h1 { margin: 0; font-size: 1.15rem }
