/* How a notice looks. ../notice_layout.css says where it goes. */
.notice {
  display: flex;
  align-items: center;
  gap: 0.5rem;
  margin-top: 0.25rem;
  padding-inline: 0.75rem 0.25rem;
  border: 1px solid transparent;
  border-radius: var(--radius);
  background: var(--foreground);
  color: var(--background);
  font-size: 0.875rem;
}
.notice p { flex: 1; margin: 0.25rem 0; line-height: 1.25; overflow-wrap: anywhere }
.notice :global(button) { border: 0; background: none; box-shadow: none; color: inherit; text-decoration: underline }
