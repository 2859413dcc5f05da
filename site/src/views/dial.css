label { gap: 0 }
small { color: var(--faded-ink); font-size: 0.68rem; font-weight: 400 }
.reading { display: flex; justify-content: space-between; font-size: 0.86rem }
.reading b { color: var(--post-blue); font-variant-numeric: tabular-nums }

/* The launch pad sets the height, by how much else it has to find room for. */
input { width: 100%; height: var(--slider-height); min-height: 0; margin: 0 }

@media (width < 660px), (height < 500px) {
  label { grid-template-columns: 8.6rem 1fr; align-items: center; column-gap: 0.7rem }
  .reading { grid-column: 1 }
  input { grid-column: 2 }
}

@media (width < 660px), (height < 700px) {
  small { display: none }
}
