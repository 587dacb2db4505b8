#turn { scroll-margin-bottom: max(0.5rem, env(safe-area-inset-bottom)); outline: none }

.to-turn {
  position: fixed;
  inset: auto 0 max(1rem, env(safe-area-inset-bottom));
  z-index: 2;
  width: fit-content;
  min-height: 2.75rem;
  margin-inline: auto;
  padding-inline: 1.5rem;
  border-radius: 2rem;
  box-shadow: 0 0 0 2px var(--card), 0 0.3rem 1rem #0006;
}
