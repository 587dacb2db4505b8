/* Six columns have to fit across a phone. */
.logbook { --gap: 0.25rem }
.logbook :global(:is(th, td)) { padding-inline: 0.25rem }
.who { display: block; max-width: clamp(4rem, 9vw, 8rem); overflow: hidden; font-weight: 600; text-overflow: ellipsis }
.said { display: flex; flex-wrap: wrap; align-items: center; gap: 0 0.2rem }
.said small { color: var(--muted-foreground); font-size: 0.7rem }
.note { display: block; max-width: 6rem; font-size: 0.7rem; line-height: 1.2; white-space: normal; overflow-wrap: anywhere }
