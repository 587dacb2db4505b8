.ways-on { display: grid; grid-template-columns: repeat(auto-fit, minmax(min(20rem, 100%), 1fr)); gap: 1rem }
.host { display: flex; align-items: center; justify-content: space-between; gap: 1rem }
.host button { width: fit-content }
img { width: clamp(4.5rem, 12vw, 7rem); rotate: 8deg }
input { font-family: var(--font-sign); letter-spacing: 0.15em; text-transform: uppercase }

.boarding-link { display: flex; flex-direction: column; align-items: center; padding-block: 2rem; text-align: center }
.boarding-link button { align-self: center }
