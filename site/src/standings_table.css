/* Five columns have to fit across a phone. */
.standings :global(:is(th, td)) { min-width: 0; padding-inline: 0.2rem }
.standings :global(th button) { gap: 0; margin-inline: 0; padding-inline: 0 }
