/* It lies over the header, so one notice hides nothing of the game. */
.notice-board {
  position: fixed;
  inset: 0 0.5rem auto;
  z-index: 100;
  max-width: 28rem;
  max-height: calc(var(--notice-room) - 3rem);  /* The rest is for the bell's toast. */
  margin-inline: auto;
  overflow-y: auto;
  anchor-name: --notice-board;
}
.newest-first { display: flex; flex-direction: column-reverse }

.notice {
  display: flex;
  align-items: center;
  gap: 0.5rem;
  margin-top: 0.25rem;
  padding-inline: 0.75rem 0.25rem;
  border: 1px solid transparent;
  border-radius: var(--radius);
  background: var(--foreground);
  color: var(--background);
  font-size: 0.875rem;
}
.notice p { flex: 1; margin: 0.25rem 0; line-height: 1.25; overflow-wrap: anywhere }
.notice :global(button) { border: 0; background: none; box-shadow: none; color: inherit; text-decoration: underline }
