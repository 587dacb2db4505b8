.route-sign {
  --lamp: #ffc23d;
  display: flex;
  flex-wrap: wrap;
  align-items: center;
  justify-content: center;
  gap: 0.5rem 1.5rem;
  padding: 0.75rem 1rem;
  border-radius: var(--radius);
  background: radial-gradient(#ffffff12 1px, transparent 1.5px) 0 0 / 5px 5px #24241d;
}

h1 {
  flex: 0 1 23rem;
  margin: 0;
  color: var(--lamp);
  font: 700 1.5rem var(--font-sign);
  letter-spacing: 0.1em;
  text-align: center;
  text-shadow: 0 0 0.7rem #ffc23d70;
  text-transform: uppercase;
}

ol { display: flex; flex: 1 1 20rem; margin: 0; padding: 0; list-style: none }

li {
  --line: #66665a;
  flex: 1;
  margin: 0;
  background: linear-gradient(var(--line) 0 0) 0 0.35rem / 100% 3px no-repeat;
  color: #c4c2b2;
  font-size: 0.75rem;
  line-height: 1.15;
  text-align: center;
}
li:first-child { background-size: 50% 3px; background-position-x: right }
li:last-child { background-size: 50% 3px }
li::before {
  content: "";
  display: block;
  width: 0.9rem;
  height: 0.9rem;
  margin: 0 auto 0.35rem;
  border: 3px solid var(--line);
  border-radius: 50%;
  background: #24241d;
}
.passed::before { background: var(--line) }
li[aria-current] { color: var(--lamp); font-weight: 700 }
li[aria-current]::before { border-color: var(--lamp); background: var(--lamp); box-shadow: 0 0 0.7rem var(--lamp) }
