.stage { container-type: size; position: relative; grid-area: stage; min-width: 0; min-height: 0; background: #2587b0 }
canvas { position: absolute; inset: 0; width: 100%; height: 100%; cursor: grab; touch-action: pan-y }
canvas:focus-visible { outline: 3px solid var(--post-red); outline-offset: -3px }
canvas:active { cursor: grabbing }

h1 {
  position: absolute;
  top: 0.9rem;
  left: 1.1rem;
  margin: 0;
  color: white;
  font-size: 1.7rem;
  line-height: 1.05;
  text-shadow: 0 1px 8px #12305a70;
  pointer-events: none;
}

h1 small { display: block; color: inherit; font-size: 0.95rem; font-style: italic; font-weight: 400 }

.tools { position: absolute; top: 0.9rem; right: 0.9rem; display: flex; gap: 0.35rem }

.tools button {
  min-height: 2rem;
  padding: 0 0.6rem;
  border: 0;
  background: #14315c80;
  color: white;
  font-size: 0.78rem;
  box-shadow: none;
}

.tools button:hover { background: #14315cc0 }
.tools button[aria-pressed="true"] { background: var(--card-paper); color: var(--ink) }

.compass { position: absolute; top: 3.4rem; right: 0.9rem; width: 2.9rem; height: 2.9rem; padding: 0; border-radius: 50%; background: #14315c80 }
.compass:hover { background: #14315cc0 }
.compass svg { display: block; width: 100%; height: 100% }

.news {
  position: absolute;
  inset: auto 0.6rem 0.8rem;
  width: fit-content;
  margin: 0 auto;
  padding: 0.45rem 1rem;
  border-radius: 4px;
  background: var(--card-paper);
  box-shadow: 0 3px 14px #0b274560;
  font: 1.02rem / 1.3 var(--font-heading);
  text-align: center;
  pointer-events: none;
}

/* The warning has a strip of its own above the picture, so that it hides nothing. */
.troubled { border-top: 1.6rem solid var(--post-red) }

.trouble {
  position: absolute;
  inset: -1.6rem 0 100%;
  display: grid;
  place-content: center;
  margin: 0;
  color: white;
  font: 700 min(0.95rem, 4cqw) / 1 var(--font-heading);
  text-align: center;
}

@media (width < 1100px) {
  .stage { position: sticky; top: 0; z-index: 5; align-self: start; height: 100dvh }
}

@media (width < 560px), (width < 660px) and (orientation: portrait) {
  .stage { height: 52svh }
}

@container (width < 600px) {
  h1 { top: 0.6rem; left: 0.7rem; font-size: 1.25rem }
  h1 small { font-size: 0.78rem }
  .tools { top: 0.6rem; right: 0.6rem }
  .tools span { position: absolute; opacity: 0; width: 1px; overflow: hidden }
  .compass { top: 3.2rem; right: 0.6rem; width: 2.3rem; height: 2.3rem }
}

/* A small picture has no sea to spare for the news, which goes below it. */
@container (width < 600px) or (height < 560px) {
  canvas { height: calc(100% - 1.6rem) }
  .news { inset: auto 0 0; width: auto; padding: 0.27rem 0.3rem; border-radius: 0; box-shadow: none; font-size: 0.84rem }
}
