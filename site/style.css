@import "stet/look";

@palette { color: #c93a2a; gray: warm }

:root {
  --ink: #24324d;
  --faded-ink: #626a7a;
  --paper: #f7efdd;
  --card-paper: #fffaf0;
  --rule: #e2d6bb;
  --post-red: #c93a2a;
  --post-blue: #2a5b9e;
  --post-green: #24703f;
  --amber: #a3620a;
  --airmail: repeating-linear-gradient(135deg,
    var(--post-red) 0 12px, var(--card-paper) 12px 20px,
    var(--post-blue) 20px 32px, var(--card-paper) 32px 40px);
  --font-heading: "Iowan Old Style", Palatino, Georgia, "Liberation Serif", serif;
  --radius: 6px;
}

.game {
  display: grid;
  grid-template: "records stage desk" 100dvh / 18.5rem 1fr 19rem;
  background: var(--paper);
  color: var(--ink);
}

.panel {
  display: flex;
  flex-direction: column;
  gap: 0.9rem;
  padding: 1.2rem 0.85rem 0.85rem;
  overflow-y: auto;
  background: var(--airmail) top / 100% 7px no-repeat local;
}

.records { grid-area: records }
.desk { grid-area: desk }
.quiet-buttons { display: flex; flex-wrap: wrap; gap: 0.3rem; margin-top: auto }
.quiet-buttons > button { flex: 1 }

.panel h2 { margin: 0 0 0.3rem; font: 700 1.25rem var(--font-heading) }
.hint { margin: 0 0 0.45rem; color: var(--faded-ink); font-size: 0.78rem; line-height: 1.35 }

/* On a narrower screen the panels share one column, and the island stays in view as they scroll. */
@media (width < 1100px) {
  .game { grid-template: "stage desk" auto "stage records" 1fr / 1fr 19.5rem; min-height: 100dvh }
  .panel { overflow: visible }
}

@media (width < 660px), (height < 500px) {
  .panel { gap: 0.5rem; padding-top: 0.85rem }
}

/* On a phone the island goes on top, unless it's held sideways and has no height to spare. */
@media (width < 560px), (width < 660px) and (orientation: portrait) {
  :root { scroll-padding-top: 54svh }
  .game { grid-template: "stage" "desk" "records" 1fr / 100% }
}
