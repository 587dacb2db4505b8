/* It lies over the header, so one notice hides nothing of the game. */
.notice-board {
  position: fixed;
  inset: 0 0.5rem auto;
  z-index: 100;
  max-width: 28rem;
  max-height: 50dvh;
  margin-inline: auto;
  overflow-y: auto;
}

.notice {
  display: flex;
  align-items: center;
  gap: 0.5rem;
  margin-top: 0.25rem;
  padding: 0.25rem 0.25rem 0.25rem 0.75rem;
  border: 1px solid transparent;
  border-radius: var(--radius);
  background: var(--foreground);
  color: var(--background);
}
.notice p { flex: 1; margin: 0; line-height: 1.25; overflow-wrap: anywhere }
.notice :global(button) { border: 0; background: none; box-shadow: none; color: inherit; text-decoration: underline }
