/* Seven columns have to fit across a phone. */
.logbook { --gap: 0.25rem }
.logbook :global(:is(th, td)) { padding-inline: 0.25rem }
.said { display: flex; align-items: center; width: fit-content; gap: 0 0.2rem }
.said small { color: var(--muted-foreground); font-size: 0.7rem }
.who, .note { display: block; overflow: hidden; line-height: 1.2; text-overflow: ellipsis; white-space: normal }
.who { max-width: clamp(4rem, 11vw, 9rem); font-weight: 600 }
.note { max-width: clamp(3rem, 8vw, 7rem); font-size: 0.7rem }

@media (max-width: 60rem) {
  .said { flex-direction: column }
  .logbook :global(:is(th, td)) { padding-inline: 0.15rem }
  .logbook :global(thead th) { font-size: 0.75rem }
  .badge { padding-inline: 0.25rem; font-size: 0.65rem }
}
