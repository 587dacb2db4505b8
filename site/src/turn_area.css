/* How these look. ../notice_layout.css says where they go. */
#turn { outline: none }

.to-turn {
  width: fit-content;
  min-height: 2.75rem;
  padding-inline: 1.5rem;
  border-radius: 2rem;
  box-shadow: 0 0 0 2px var(--card), 0 0.3rem 1rem #0006;
}
