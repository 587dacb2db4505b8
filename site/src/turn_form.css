.slide[aria-pressed=true] { background: var(--foreground); color: var(--background) }
