/* A plan is a preview, with lists of its chains and of what it leaves. */

.plan:focus { outline: none }

.plan h3 {
  margin: 16px 16px 8px;
  color: var(--muted-foreground);
  font: 700 0.72rem var(--font-sans);
  letter-spacing: 0.07em;
  text-transform: uppercase;
}

.plan small { color: var(--muted-foreground); line-height: inherit }

.leftovers {
  display: grid;
  grid-template-columns: repeat(auto-fill, minmax(min(100%, 340px), 1fr));
  gap: 6px;
  margin: 0 16px;
  padding: 0;
}

.leftovers li {
  display: flex;
  align-items: center;
  gap: 10px;
  margin: 0;
  padding: 6px 11px;
  border-radius: 12px;
  background: var(--warning-soft);
}
