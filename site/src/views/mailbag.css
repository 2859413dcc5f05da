header { display: flex; align-items: baseline; gap: 0.6rem }
.tally { margin-left: auto }
.total-stars { color: var(--amber); font-weight: 600 }
ul { display: grid; gap: 0.3rem; margin: 0; padding: 0; list-style: none }
li { margin: 0 }

button {
  position: relative;
  display: flex;
  align-items: center;
  justify-content: space-between;
  width: 100%;
  padding: 0.15rem 0.35rem 0.15rem 0.55rem;
  border: 3px solid transparent;
  border-radius: 4px;
  background: var(--card-paper);
  box-shadow: 0 0 0 1px var(--rule);
  color: inherit;
  line-height: 1.15;
  text-align: left;
}

button:disabled { opacity: 1 }
button:enabled:hover { box-shadow: 0 0 0 1px var(--ink) }

button[aria-pressed="true"] {
  background: linear-gradient(white, white) padding-box, var(--airmail) border-box;
}

button.served { background: #e9f1dc }

.label { display: flex; flex: 1; flex-wrap: wrap; justify-content: space-between; column-gap: 0.3rem; margin-right: 0.35rem }
strong { width: 100%; font-family: var(--font-heading); font-size: 1rem }
small { display: block; color: var(--faded-ink); font-size: 0.72rem }
.mark { color: var(--amber); font-weight: 700 }
.tag { display: none }

.stamp { display: grid; padding: 0.25rem; border: 2px dotted var(--card-paper); background: var(--post-blue); color: white }
[aria-pressed="true"] .stamp { background: var(--post-red) }

.postmark {
  padding: 0.1rem 0.3rem;
  border: 2px solid;
  border-radius: 4px;
  color: var(--post-green);
  font-size: 0.66rem;
  font-weight: 700;
  letter-spacing: 0.05em;
  text-transform: uppercase;
  rotate: -7deg;
  animation: thump 0.35s ease-in;
}

/* A mark keeps its line, and the postmark goes above it. */
.tag + .postmark { position: absolute; top: -0.2rem; right: 0.35rem }

@keyframes thump { from { scale: 2.5; opacity: 0 } }

/* On a phone the envelopes are one row, so that the sliders fit under the island or beside it. */
@media (width < 660px), (height < 500px) {
  ul { grid-template-columns: repeat(5, 1fr); gap: 0.2rem }
  button { justify-content: center; height: 100%; min-height: 2.5rem; padding: 0.1rem; text-align: center }
  .label { margin: 0 }
  strong { font-size: 0.8rem }
  small, .stamp, .postmark { display: none }

  /* A mark shrinks to a tag on the envelope's edge, and the pad gives the chosen one's limit. */
  .tag {
    display: block;
    position: absolute;
    bottom: -0.6rem;
    padding: 0 0.25rem;
    border-radius: 3px;
    background: var(--amber);
    color: white;
    font-size: 0.62rem;
    font-weight: 700;
    line-height: 0.75rem;
  }

  .served strong { color: var(--post-green) }
  .served strong::after { content: " ✓" }
}

/* In the narrowest windows, one row of five would run off the side. */
@media (width < 320px) {
  ul { grid-template-columns: repeat(3, 1fr); row-gap: 0.7rem }
}
