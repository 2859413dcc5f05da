section :global(table) { width: 100%; background: var(--card-paper); font-size: 0.76rem }
section :global(th), section :global(td) { height: auto; padding: 0.2rem 0.35rem; line-height: 1.2; white-space: normal }
section :global(th) { font-size: 0.7rem }

small { display: block; color: var(--faded-ink); font-size: 0.68rem; white-space: nowrap }

.delivered { --tone: var(--post-green) }
.astray { --tone: var(--amber) }
.lost { --tone: var(--post-red) }
.fate { color: var(--tone); font-weight: 600 }

.pin {
  display: grid;
  place-items: center;
  width: 1.1rem;
  height: 1.1rem;
  border-radius: 50%;
  background: var(--tone);
  color: white;
  font-size: 0.66rem;
  font-weight: 700;
}
