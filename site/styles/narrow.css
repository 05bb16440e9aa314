/* With no room for two columns, the overview goes above the table. The alternatives then rise from
   the bottom of the screen, and a preview fills it. panels.stet has the same width. */

@media (max-width: 1120px) {
  .app { height: auto; gap: 10px; padding: 10px }
  .workspace { grid-template: "side" auto "table" 92dvh / minmax(0, 1fr); gap: 10px }
  .app:has(.preview) .toasts { --toasts-inset: 10px 10px auto auto }
}

.alternatives-sheet, .preview-screen { padding: 0; border: 0; overflow: hidden }

.alternatives-sheet {
  max-width: 520px !important; /* A sheet sets its own, inline. */
  max-height: 80dvh;
  border-radius: 18px 18px 0 0;
}

.alternatives-sheet .alternatives { max-height: inherit; border-radius: inherit }

.preview-screen { width: 100%; max-width: none; height: 100%; max-height: none; margin: 0 }
.preview-screen, .preview-screen .preview { border-radius: 0 }
.preview-screen .preview { height: 100% }

@media (width > 1120px) {
  .workspace:has(.alternatives) .overview { visibility: hidden }
}

@media (min-width: 700px) and (max-width: 1120px) {
  .overview .panel-body { grid-template-columns: 1fr 1fr; align-items: start }
  .overview .panel-body > p { grid-column: 1 / -1 }
}

/* At this width, the preview's rows are cards. */
@media (max-width: 768px) {
  .chain-table tr { padding-inline: 16px }
  .chain-table td:first-child { padding-inline-start: 0 }
}

@media (max-width: 520px) {
  .logo { display: none }
  .verdict ul { flex-basis: 100% }
  .masthead { gap: 0 }
  .masthead h1 { font-size: 1.05rem }
  .masthead-buttons > button { padding-inline: 8px }
  .toolbar { grid-template-columns: minmax(0, 1fr) }
  .toolbar .filters { flex-wrap: nowrap; overflow-x: auto }
}
