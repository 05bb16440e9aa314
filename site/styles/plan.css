/* A plan is a preview, with lists of its chains and of what it leaves. */

.plan:focus { outline: none }

.plan h3 { margin: 16px 16px 8px }
.plan .verdict { align-items: end }
.plan .verdict ul { align-self: center }

.leftovers {
  display: grid;
  grid-template-columns: repeat(auto-fill, minmax(min(100%, 340px), 1fr));
  gap: 6px;
  margin: 0 16px;
  padding: 0;
}

.leftovers li {
  display: flex;
  align-items: center;
  gap: 10px;
  margin: 0;
  padding: 6px 11px;
  border-radius: 12px;
  background: var(--warning-soft);
}

.stages { display: grid; grid-template-columns: minmax(0, 1fr); gap: 6px; margin: 0 16px; padding: 0 }

.stages > li {
  display: grid;
  grid-template-columns: 44px minmax(0, 1fr);
  margin: 0;
  border: 1px solid var(--border);
  border-radius: 12px;
  list-style: none;
}

.stages > li > :not(.stage-tick, .stage) { grid-column: 1 / -1 }
.stages .chain-table { border-radius: 0 0 12px 12px }

.stage {
  display: flex;
  align-items: center;
  gap: 10px;
  width: 100%;
  padding: 6px 11px 6px 4px;
  border-radius: inherit;
  text-align: start;
  white-space: normal;
  cursor: pointer;
}

.stage:hover, .stage[aria-expanded="true"] { background: var(--selected) }
.stage[aria-expanded="true"] > svg { rotate: 180deg }
.stage-number { min-width: 1.2em; color: var(--muted-foreground); font-weight: 700; text-align: center }

/* The label is what a finger has to hit, so it's much larger than its box. */
.stage-tick {
  display: flex;
  align-items: center;
  justify-content: center;
  min-height: 44px;
  margin: 0;
  cursor: pointer;
}

.stage-tick input { margin: 0 }
.stage-tick:has(:disabled) { cursor: not-allowed }

.stages > .left-out { border-style: dashed; border-color: var(--input); background: var(--muted) }
.left-out .stage strong { color: var(--muted-foreground); text-decoration: line-through }
.left-out .stage small { color: var(--foreground) }
.left-out .length { background: none; color: var(--muted-foreground) }
.left-out > :not(.stage-tick, .stage) { filter: grayscale(1) }
