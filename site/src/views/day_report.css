section {
  display: grid;
  gap: 0.4rem;
  padding: 0.9rem 0.7rem 0.6rem;
  border: 5px solid transparent;
  border-radius: 6px;
  background: linear-gradient(var(--card-paper), var(--card-paper)) padding-box, var(--airmail) border-box;
  text-align: center;
}

section h2, section p { margin: 0 }
.best { color: var(--amber); font-size: 0.86rem; font-weight: 600 }
.ran-out, .called-off { color: var(--post-red); font-size: 0.86rem; font-weight: 600 }
.summary { font: italic 1rem / 1.3 var(--font-heading) }

.stars { display: flex; justify-content: center; gap: 0.3rem }
.stars span { display: grid; color: var(--rule) }
.stars :global(svg) { width: 2.6rem; height: 2.6rem; fill: currentColor }
.stars .earned { color: #eeab1f; animation: shine 0.45s backwards }
.stars .earned:nth-child(2) { animation-delay: 0.3s }
.stars .earned:nth-child(3) { animation-delay: 0.6s }

ul { margin: 0; padding: 0; list-style: none; font-size: 0.76rem }
li { display: flex; justify-content: space-between; margin: 0 }
.primary { min-height: 2.7rem; margin-top: 0.4rem; font: 700 1.05rem var(--font-heading) }

/* On a phone, even the longest report has to fit under the island or beside it. */
@media (width < 660px), (height < 500px) {
  section { gap: 0.15rem; padding-block: 0.4rem 0.2rem }
}

/* Forced colors paint every star alike, so its shape has to tell. */
@media (forced-colors: active) {
  .stars span:not(.earned) :global(svg) { fill: none }
}

@keyframes shine { from { scale: 0; rotate: -90deg } }
