/* The preview covers the table, which stays laid out so that it keeps its scroll position. */

.workspace:has(.preview) .lessons { visibility: hidden }

.preview { display: flex; flex-direction: column; grid-area: table; overflow: hidden }
.preview > .panel-heading { flex-wrap: wrap; background: var(--selected) }
.preview-body { flex: 1; overflow-y: auto }
.hidden-count { background: var(--card) }

/* A data table otherwise reaches 10 pixels past each side, and the preview would scroll sideways. */
.chain-table { margin-inline: 0; padding-inline: 0 }
.chain-table :is(td, th):first-child { padding-inline-start: 16px }
.chain-table .reason { color: var(--muted-foreground); font-size: 0.82rem }

.move { color: var(--muted-foreground) }

.move strong {
  padding: 3px 9px;
  border-radius: 99px;
  background: var(--subject-fill);
  color: var(--subject-ink);
}

.move.blocked strong { background: var(--destructive-fill); color: var(--destructive-foreground) }
.move.blocked .row-mark { color: var(--destructive) }

.verdict {
  display: flex;
  flex-wrap: wrap;
  align-items: center;
  justify-content: end;
  gap: 10px;
  padding: 12px 16px;
  border-top: 1px solid var(--border);
}

.verdict.is-refused { background: var(--destructive-soft) }
.verdict ul { display: grid; flex: 1 1 280px; gap: 4px; margin: 0; padding: 0 }
.verdict li { display: flex; gap: 8px; margin: 0; font-weight: 600 }
.verdict li svg { flex: none; margin-top: 2px }

/* It only scrolls where it would otherwise crowd out the chain and the buttons. */
.verdict .warning {
  align-items: start;
  max-height: 35dvh;
  overflow-y: auto;
  font-size: 0.82rem;
  font-weight: 400;
}
