/* What's beside the table while no period is open. */

.overview .panel-body { gap: 16px; padding-top: 16px }
.overview section { display: grid; gap: 8px }
.overview h2 { margin: 0; font-size: 1.05rem; font-weight: 800 }

.overview .sticky-note {
  margin-bottom: 6px;
  padding: 10px 14px;
  border-radius: 3px 3px 16px 3px;
  background: light-dark(#ffee9c, #e6d585);
  box-shadow: 0 3px 6px rgb(90 60 10 / 18%);
  color: #463805;
  font: italic 1.02rem / 1.3 Georgia, serif;
  rotate: -1deg;
}

.sticky-note cite { float: inline-end; font-weight: 700 }
.sticky-note cite::before { content: "— " }

.flagged {
  display: flex;
  align-items: center;
  gap: 10px;
  width: 100%;
  padding: 5px 11px;
  border: 1px solid var(--border);
  border-radius: 12px;
  text-align: start;
  white-space: normal;
  cursor: pointer;
}

.flagged:hover { border-color: var(--ring); background: var(--selected) }
.no-chain { background: var(--muted); color: var(--muted-foreground) }

.all-clear {
  display: flex;
  align-items: center;
  gap: 14px;
  padding: 16px;
  border-radius: 12px;
  background: var(--success-soft);
  color: var(--success);
}

.all-clear svg { flex: none; width: 38px; height: 38px }

@media (prefers-reduced-motion: no-preference) {
  .all-clear svg { animation: pop 0.6s cubic-bezier(0.3, 1.8, 0.5, 1) }
}

@keyframes pop { from { scale: 0.2; rotate: -40deg } }

.glance { --square-height: 36px }
.glance select { flex: 1; width: auto }
.hint { color: var(--muted-foreground); font-size: 0.85rem }
