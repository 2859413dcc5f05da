.stage { position: relative; grid-area: stage; min-width: 0; min-height: 0; background: #2587b0 }
canvas { position: absolute; inset: 0; width: 100%; height: 100% }

h1 {
  position: absolute;
  top: 0.9rem;
  left: 1.1rem;
  margin: 0;
  color: white;
  font-size: 1.7rem;
  line-height: 1.05;
  text-shadow: 0 1px 8px #12305a70;
  pointer-events: none;
}

h1 small { display: block; color: inherit; font-size: 0.95rem; font-style: italic; font-weight: 400 }
