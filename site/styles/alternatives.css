/* A lesson's alternatives, as a calendar and as a list. */

.cost-low { --cost-hue: 150 }
.cost-medium { --cost-hue: 95 }
.cost-high { --cost-hue: 50 }

.cost-low, .cost-medium, .cost-high {
  background: light-dark(oklch(0.89 0.11 var(--cost-hue)), oklch(0.4 0.08 var(--cost-hue)));
  color: light-dark(oklch(0.33 0.08 var(--cost-hue)), oklch(0.95 0.05 var(--cost-hue)));
}

.cost-refused { background: var(--muted); color: var(--input) }
.square.current { background: var(--foreground); color: var(--background); font-size: 0.78rem }

.legend {
  display: flex;
  flex-wrap: wrap;
  justify-content: space-between;
  gap: 2px 8px;
  color: var(--muted-foreground);
  font-size: 0.75rem;
}

.legend span { display: inline-flex; align-items: center; gap: 4px }

.advice { display: grid; gap: 6px }
.advice .link { font-weight: 700 }

.offers { display: grid; gap: 6px }
.offers.refused { gap: 0 }

.offer {
  display: grid;
  grid-template-columns: 3.15em minmax(0, 1fr) auto;
  align-items: center;
  gap: 4px 8px;
  width: 100%;
  padding: 9px 11px;
  border: 1px solid var(--border);
  border-radius: 12px;
  text-align: start;
  white-space: normal;
  cursor: pointer;
}

.offer:hover { background: var(--muted) }
.offers .offer[aria-pressed="true"] { border-color: var(--ring); background: var(--selected) }
.alternatives .square[aria-pressed="true"] { box-shadow: inset 0 0 0 3px var(--ring) }

.offer .story {
  grid-column: 1 / -1;
  color: var(--muted-foreground);
  font-size: 0.82rem;
  line-height: 1.35;
}

.offer:has(.repeats) .story { grid-column: 1 / -2 }
.offer .repeats { place-self: start center; font-size: 0.78rem; font-weight: 700 }

.length {
  white-space: nowrap;
  padding: 1px 9px;
  border-radius: 99px;
  font-size: 0.78rem;
  font-weight: 700;
}

.refused .offer {
  grid-template-columns: 3.15em auto 1fr;
  padding-block: 6px;
  border-color: transparent;
}

.refused .offer svg { color: var(--muted-foreground) }
.refused .story { grid-column: auto }

/* The columns shrink, so that a long chain's beads overlap and stay on one line. */
.beads {
  display: grid;
  grid-auto-columns: minmax(0, 22px);
  grid-auto-flow: column;
  padding-inline-end: 12px;
  font-size: 0.72rem;
}

.beads .subject-icon { border-radius: 50%; box-shadow: 0 0 0 1.5px var(--card) }
