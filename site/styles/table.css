/* The table of lessons and its toolbar. */

.lessons { display: flex; flex-direction: column; grid-area: table; overflow: hidden }
.toolbar { display: grid; gap: 10px; padding: 14px 16px 8px }
.toolbar .row { --gap: 8px }

.lesson-grid { flex: 1; min-height: 0 }
.lesson-grid :is(td, th):first-child { padding-inline-start: 16px }
.lesson-grid tr:has(.subject-tag) td { height: 38px; padding-block: 0 }

.row-mark { margin-inline-start: 6px; color: var(--subject-ink); font-size: 0.85em; vertical-align: middle }

.period-button {
  display: inline-flex;
  align-items: center;
  justify-content: space-between;
  width: 86px;
  padding: 3px 10px;
  border: 1px solid var(--subject-fill);
  border-radius: 99px;
  background: var(--card);
  color: var(--subject-ink);
  font-weight: 600;
  cursor: pointer;
}

.period-button svg { width: 13px; opacity: 0.7 }
.period-button:hover { background: var(--subject-fill) }
.period-button[aria-expanded="true"] { background: var(--primary); color: var(--primary-foreground) }
