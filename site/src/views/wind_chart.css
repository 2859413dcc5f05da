ol { overflow: hidden; margin: 0; padding: 0; list-style: none; border: 1px solid var(--rule); border-radius: 6px; background: var(--card-paper) }

li {
  position: relative;
  display: grid;
  grid-template-columns: 3.4rem 1.5rem 1fr auto 3rem;
  gap: 0.35rem;
  align-items: center;
  height: 1.95rem;
  margin: 0;
  padding: 0 0.45rem;
  font-size: 0.78rem;
  font-variant-numeric: tabular-nums;
  white-space: nowrap;
}

li + li { border-top: 1px solid var(--rule) }
li.ridden::before { content: ""; position: absolute; inset: -1px auto 0 0; width: 4px; background: var(--post-red) }
li.blank { background: repeating-linear-gradient(135deg, transparent 0 5px, #24324d10 5px 6px) }

.height, small, em { color: var(--faded-ink) }
.height, small { text-align: right }
small { font-size: 0.68rem }
small.measured { color: var(--post-blue); font-weight: 600 }
em { grid-column: 2 / -1; text-align: center; font-family: var(--font-heading) }

svg { width: 1.5rem; height: 1.5rem; animation: arrive 0.5s }
svg.rough circle { opacity: 0.55 }
path { fill: none; stroke: var(--ink); stroke-width: 2.2; stroke-linecap: round; stroke-linejoin: round }
svg.rough path { stroke-width: 1.3 }

/* Forced colors wipe out any background that isn't one of their own. */
@media (forced-colors: active) {
  li.ridden::before { background: CanvasText }
}

@keyframes arrive { from { scale: 2; opacity: 0 } }

p.key { margin: 0.35rem 0 0; font-size: 0.7rem }
