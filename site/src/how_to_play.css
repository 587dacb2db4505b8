/* The dialog is drawn inside the top bar, whose text doesn't wrap. */
.rules { width: 44rem; white-space: normal }
h2 { outline: none }
.how-to-play { display: flex; flex-wrap: wrap; align-items: center; justify-content: center; gap: 1.5rem 2rem }

ol { display: grid; flex: 1 1 18rem; gap: 0.9rem; padding-inline-start: 1.5rem }
li::marker { color: var(--primary-text); font-weight: 700 }
strong { display: block }

figure { display: grid; justify-items: center; gap: 0.6rem; width: 13rem; margin: 0 }
.example { display: grid; grid-template-columns: repeat(4, auto); gap: 0.3rem; font-size: 1.1rem }

.house-rules { display: grid; flex: 1 1 100%; grid-template-columns: repeat(auto-fit, minmax(min(16rem, 100%), 1fr)); gap: 0.9rem 2rem }
.house-rules h3 { grid-column: 1 / -1 }
.house-rules p { margin: 0 }
