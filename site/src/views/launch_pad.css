section { display: grid; gap: 0.5rem; --slider-height: 1.4rem }
header { display: flex; flex-wrap: wrap; align-items: baseline; justify-content: space-between }
header h2, header .hint { margin: 0 }
header .gas { color: var(--post-blue); font-weight: 700; font-variant-numeric: tabular-nums }

.supply i {
  display: inline-block;
  width: 0.6rem;
  height: 0.78rem;
  margin-right: 0.16rem;
  border-radius: 50% 50% 50% 50% / 38% 38% 62% 62%;
  background: var(--post-red);
  vertical-align: -0.12rem;
  transition: background 0.4s;
}

.gas + .supply i { width: 0.48rem; height: 0.64rem; margin-right: 0.1rem; vertical-align: -0.05rem }
.supply i.used { background: var(--rule) }
.supply span { margin-left: 0.2rem }

.release { min-height: 2.7rem; font: 700 1.05rem var(--font-heading) }

.caution { display: flex; flex-wrap: wrap; justify-content: space-between; gap: 0 0.4rem; margin: 0; font-size: 0.76rem; line-height: 1.25 }
.limit { color: var(--amber); font-weight: 700 }
.spoils { color: var(--post-red); font-weight: 700 }

.outlook { padding: 0.5rem 0.6rem; border: 1px dashed #24324d70; border-radius: 4px; background: var(--card-paper) }
.outlook label { font-size: 0.8rem }
.outlook p { min-height: 2.6em; margin: 0.3rem 0 0; font: italic 0.95rem / 1.3 var(--font-heading) }
.readdress { justify-self: center; font-size: 0.78rem }

@media (width < 660px), (height < 500px) {
  section { gap: 0.3rem; --slider-height: 2.1rem }
  .outlook { padding: 0.3rem 0.5rem }
  .outlook p { margin-top: 0.15rem; font-size: 0.86rem }

  /* A day with a tank may have marks, which take a line. */
  section:has(.gas) { gap: 0.2rem; --slider-height: 1.7rem }
  section:has(.gas) .release { min-height: 2.4rem }
}

@media (height < 700px) {
  section { gap: 0.3rem }
}

@media (height < 500px) {
  section { --slider-height: 1.7rem }
  section:has(.gas) { --slider-height: 1.5rem }
}

@media (forced-colors: active) {
  .supply i { border: 1px solid; background: CanvasText }
  .supply i.used { background: none }
}
