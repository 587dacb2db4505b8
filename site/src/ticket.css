.ticket { --gap: 0.7rem }
.whiff { display: flex; align-items: center; gap: 0.9rem }
.whiff :global(.smell) { font-size: 1.9rem; box-shadow: 0 0 0 3px var(--card) }
.whiff strong { display: block; font: 700 1.2rem var(--font-heading) }
.earlier { display: flex; flex-wrap: wrap; align-items: center; gap: 0.25rem 0.75rem; font-size: 0.8rem }
