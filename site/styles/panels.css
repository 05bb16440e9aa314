/* What the panels, beside the table or in its place, have in common. */

.side-panel { display: flex; flex-direction: column; grid-area: side; overflow: hidden }

.panel-heading {
  display: flex;
  align-items: center;
  gap: 12px;
  padding: 14px 16px;
  background: var(--subject-wash, transparent);
}

.panel-heading > .subject-icon { font-size: 1.35rem }
.panel-heading hgroup { display: grid; flex: 1; gap: 0 }
.panel-heading h2 { margin: 0; font-size: 1.1rem; font-weight: 800 }
.panel-heading p { margin: 0; color: var(--muted-foreground); font-size: 0.85rem }

.panel-body {
  display: grid;
  align-content: start;
  gap: 10px;
  padding: 12px 16px 16px;
  overflow-y: auto;
}

.panel-body :is(h3, p, ol, ul) { margin: 0 }
.panel-body :is(ol, ul) { padding: 0; list-style: none }
.panel-body li { margin: 0 }
.panel-body h3 { margin-top: 6px }

.panel-body h3, .plan h3 {
  color: var(--muted-foreground);
  font: 700 0.72rem var(--font-sans);
  letter-spacing: 0.07em;
  text-transform: uppercase;
}

/* A name in a list, with a small line under it. */
.captioned { display: grid; flex: 1; line-height: 1.25 }
.captioned small { color: var(--muted-foreground); line-height: inherit }

.week-grid {
  display: grid;
  grid-auto-flow: column;
  grid-template: auto repeat(5, var(--square-height, 32px)) / 14px repeat(5, minmax(0, 1fr));
  gap: 4px;
}

.week-heading {
  place-self: center;
  color: var(--muted-foreground);
  font-size: 0.75rem;
  font-weight: 600;
}

.square {
  display: grid;
  place-content: center;
  gap: 0;
  height: auto;
  min-height: 0;
  padding: 0;
  border: 0;
  border-radius: 8px;
  box-shadow: none;
  font-weight: 700;
  text-align: center;
}

button.square { cursor: pointer }
button.square:hover { box-shadow: inset 0 0 0 2px currentColor }

.square.taught {
  background: var(--subject-fill);
  color: var(--subject-ink);
  font-size: 0.76rem;
  overflow: hidden;
}

.square.troubled {
  box-shadow: inset 0 0 0 2px var(--destructive);
  background: var(--destructive-soft);
  color: var(--destructive);
}

.square.free { background: var(--muted) }

.square.off {
  background: repeating-linear-gradient(135deg, var(--accent) 0 5px, var(--muted) 5px 10px);
  color: var(--muted-foreground);
}
