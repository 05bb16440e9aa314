/* Each subject has a hue, from which its tints are mixed for light and dark. */

.subject-art, tr:has(.subject-art) { --hue: 355 }
.subject-biology, tr:has(.subject-biology) { --hue: 148 }
.subject-chemistry, tr:has(.subject-chemistry) { --hue: 305 }
.subject-computing, tr:has(.subject-computing) { --hue: 215 }
.subject-drama, tr:has(.subject-drama) { --hue: 332 }
.subject-english, tr:has(.subject-english) { --hue: 25 }
.subject-french, tr:has(.subject-french) { --hue: 275 }
.subject-geography, tr:has(.subject-geography) { --hue: 182 }
.subject-history, tr:has(.subject-history) { --hue: 55 }
.subject-maths, tr:has(.subject-maths) { --hue: 248 }
.subject-music, tr:has(.subject-music) { --hue: 78 }
.subject-pe, tr:has(.subject-pe) { --hue: 125 }
.subject-physics, tr:has(.subject-physics) { --hue: 102 }

[class*="subject-"], tr:has(.subject-tag) {
  --subject-wash: light-dark(oklch(0.965 0.026 var(--hue)), oklch(0.26 0.03 var(--hue)));
  --subject-fill: light-dark(oklch(0.89 0.08 var(--hue)), oklch(0.38 0.08 var(--hue)));
  --subject-mark: light-dark(oklch(0.64 0.17 var(--hue)), oklch(0.6 0.14 var(--hue)));
  --subject-ink: light-dark(oklch(0.37 0.11 var(--hue)), oklch(0.91 0.06 var(--hue)));
}

tr:has(.subject-tag) { --row-background: var(--subject-wash) }

.subject-tag {
  display: inline-flex;
  align-items: center;
  gap: 8px;
  color: var(--subject-ink);
  font-weight: 700;
  vertical-align: middle;
}

.subject-icon {
  display: inline-grid;
  flex: none;
  place-items: center;
  width: 1.75em;
  height: 1.75em;
  border-radius: 0.55em;
  background: var(--subject-mark);
  color: white;
}
