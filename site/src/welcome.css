.welcome { display: grid; align-items: center; gap: 1.5rem 3rem; max-width: 58rem; margin: auto; padding: 2rem 1rem }
header { display: grid; gap: 0.75rem }
header > * { margin: 0 }
img { width: clamp(5rem, 14vw, 8rem); rotate: -8deg }
h1 { font-size: clamp(2rem, 6vw, 3.2rem); font-weight: 800; line-height: 1.05 }
p { color: var(--muted-foreground); font-size: 1.1rem }

@media (min-width: 48rem) {
  .welcome { grid-template-columns: 1fr 23rem }
  section { grid-column: 1 / -1 }
}
