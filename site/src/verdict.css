.verdict { display: flex; align-items: center; justify-content: space-between; gap: 1rem }
.stack { --gap: 0.4rem; min-width: 0 }
h2 { font-size: 1.6rem; font-weight: 800; line-height: 1.15; overflow-wrap: anywhere }
button { width: fit-content; margin-top: 0.4rem }
img { flex: none; width: clamp(4rem, 9vw, 6.5rem); rotate: 10deg }
.caught { rotate: -70deg }

@media (prefers-reduced-motion: no-preference) {
  img { animation: roll-in 0.9s ease-out }
}
@keyframes roll-in { from { scale: 0; rotate: -400deg } }
