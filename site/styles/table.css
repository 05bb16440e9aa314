/* The table of lessons and its toolbar. */

/* If its overflow were only hidden, bringing a cell into view could scroll the whole card. */
.lessons { display: flex; flex-direction: column; grid-area: table; overflow: clip }
.toolbar { display: grid; gap: 10px; padding: 14px 16px 8px }
.toolbar .row { --gap: 8px }

.lesson-grid { flex: 1; min-height: 0 }
.lesson-grid :is(td, th):first-child { padding-inline-start: 16px }
.lesson-grid tr:has(.subject-tag) td { height: 38px; padding-block: 0 }

.lessons .grid-news { margin-inline: 16px }

/* The toast for an edit mustn't come between the halves of the click that ends it. */
.held-still .toasts { pointer-events: none }

/* The cursor isn't shown on a lesson that nobody chose. */
.cursor-lost .lesson-grid td.is-current { outline: none }

.row-mark {
  margin-inline-start: 6px;
  color: var(--subject-ink);
  font-size: 0.85em;
  vertical-align: middle;
}

.period-button {
  display: inline-flex;
  align-items: center;
  justify-content: space-between;
  width: 86px;
  padding: 3px 10px;
  border: 1px solid var(--subject-fill);
  border-radius: 99px;
  background: var(--card);
  color: var(--subject-ink);
  font-weight: 600;
  cursor: pointer;
}

.period-button svg { width: 13px; opacity: 0.7 }
.period-button:hover { background: var(--subject-fill) }

.period-button[aria-expanded="true"] {
  background: var(--primary);
  color: var(--primary-foreground);
}

.value-button, .pin-button {
  display: inline-flex;
  align-items: center;
  gap: 4px;
  width: auto;
  padding: 4px 0;
  cursor: pointer;
  vertical-align: middle;
}

.value-button > svg { width: 13px; color: var(--muted-foreground); opacity: 0 }
tr:hover .value-button > svg { opacity: 1 }

.pin-button { padding: 5px; border-radius: 50%; color: var(--subject-ink); opacity: 0.25 }
tr:hover .pin-button { opacity: 0.7 }

tr .pin-button[aria-pressed="true"] {
  background: var(--subject-ink);
  color: var(--card);
  opacity: 1;
  rotate: 30deg;
}

.choices { min-width: 270px; color: var(--foreground); font-weight: 400 }
.choices [role="option"] { display: flex; justify-content: space-between; gap: 16px }
.current-choice { font-weight: 700 }

.value-button.contested {
  color: var(--destructive);
  font-weight: 700;
  text-decoration: underline wavy;
  text-underline-offset: 3px;
}

.lesson-grid .badge {
  margin: 0;
  box-shadow: inset 0 0 0 1px color-mix(in srgb, currentColor 35%, transparent);
}

.lesson-grid .badge.danger {
  background: var(--destructive-fill);
  color: var(--destructive-foreground);
}
