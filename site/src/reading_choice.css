.reading { width: auto; padding: 0; border-radius: 50%; font-size: 1.45rem; line-height: 0 }
.reading[aria-pressed=true] { box-shadow: 0 0 0 2px var(--card), 0 0 0 5px var(--foreground) }
