/* The masthead, and the two columns under it. */

body { background: var(--desk) }

.app {
  display: grid;
  grid-template: auto minmax(0, 1fr) / minmax(0, 1fr);
  gap: 14px;
  max-width: 1560px;
  height: 100dvh;
  margin-inline: auto;
  padding: 14px 20px 20px;
}

.masthead { display: flex; align-items: center; gap: 12px }
.masthead hgroup { display: grid; gap: 0 }
.masthead h1 { margin: 0; font-size: 1.3rem; font-weight: 800; line-height: 1.2 }
.masthead p { margin: 0; color: var(--muted-foreground); font-size: 0.82rem }

.masthead-buttons { display: flex; gap: 2px; margin-inline-start: auto }

.logo {
  display: grid;
  flex: none;
  place-items: center;
  width: 42px;
  height: 42px;
  border-radius: 13px;
  background: linear-gradient(135deg, #f59e0b, #ec4899 55%, #6d4de0);
  color: white;
  font-size: 1.3rem;
  rotate: -5deg;
}

.workspace {
  display: grid;
  grid-template: "table side" minmax(0, 1fr) / minmax(0, 1fr) clamp(350px, 27vw, 410px);
  gap: 16px;
}

.sheet-of-paper {
  border: 1px solid var(--border);
  border-radius: 16px;
  background: var(--card);
  box-shadow: 0 2px 10px rgb(90 60 10 / 6%);
}
