/* A chain's picture: two lanes, and the gap that its links cross. zigzag.stet has the gap's
   height, and keeps other lines out of the 30 pixels beside each lane where a label is. */

.chain-picture {
  --lane: 64px;
  --crossing: 104px;
  --bands: linear-gradient(
    var(--desk) var(--lane),
    var(--card) 0 calc(var(--lane) + var(--crossing)),
    var(--desk) 0
  );

  display: flex;
  margin: 12px 16px;
  overflow: auto hidden;
  border-radius: 12px;
  background: var(--bands);
}

.lane-names {
  position: sticky;
  left: 0;
  z-index: 2;
  display: grid;
  flex: none;
  grid-template-rows: var(--lane) var(--lane);
  gap: var(--crossing);
  padding-inline: 12px 8px;
  background: var(--bands);
  color: var(--muted-foreground);
  font-size: 0.78rem;
  line-height: 1.25;
}

.lane-names > span { align-self: center }
.lane-names strong { display: block; color: var(--foreground); font-size: 1rem }

.lanes { position: relative; flex: 1 }
.step > * { position: absolute }

.link-line { top: var(--lane); width: 100%; height: var(--crossing); overflow: visible }

.link-line polyline {
  fill: none;
  stroke: var(--subject-mark);
  stroke-width: 2.5;
  stroke-linejoin: round;
  vector-effect: non-scaling-stroke;
}

.link-label {
  top: calc(var(--lane) + var(--crossing) - 15px);
  z-index: 1;
  padding: 0 6px;
  border: 2px solid var(--subject-mark);
  border-radius: 99px;
  background: var(--card);
  color: var(--subject-ink);
  font-size: 0.7rem;
  font-weight: 600;
  line-height: 1.5;
  white-space: nowrap;
  translate: -50% -50%;
}

.node {
  top: calc(var(--lane) + var(--crossing));
  z-index: 1;
  display: flex;
  flex-direction: column;
  align-items: center;
  gap: 3px;
  height: var(--lane);
  translate: -50% 0;
}

.upper .link-label { top: calc(var(--lane) + 15px) }
.upper .node { top: 0; flex-direction: column-reverse }

.node-icons { display: flex; gap: 2px; border-radius: 10px; font-size: 1.15rem }
.node-name { font-size: 0.78rem; font-weight: 700; white-space: nowrap }
.culprit { color: var(--destructive) }
.culprit .node-icons { outline: 3px solid var(--destructive); outline-offset: 1px }

@media (prefers-reduced-motion: no-preference) {
  .step > * { animation: appear 0.25s backwards; animation-delay: inherit }
}

@keyframes appear { from { opacity: 0.1 } }
