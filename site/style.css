@import "stet/look";
@import "./notice_layout.css";

/* The build works out the page's colors from this one, which is a durian's husk. */
@palette { color: #4f7314; gray: warm }

:root {
  --radius: 0.75rem;
  --font-heading: ui-rounded, "Arial Rounded MT Bold", var(--font-sans);
  --font-sign: ui-monospace, "DejaVu Sans Mono", Menlo, Consolas, monospace;
  --background: light-dark(#faf7ec, #15150f);
  --bus-paint: light-dark(#f5b921, #b9861a);
  --bus-floor: light-dark(#fffaea, #25241c);
  --windshield: light-dark(#a9d8e0, #37606a);
  --seat: light-dark(#cfdde3, #323f47);
  --seat-marked: light-dark(#b5da62, #476a12);
  --seat-text: light-dark(#2c4c52, #d3e6e9);
  --ticket: light-dark(#fdeeb8, #36301a);
}

.list > li { align-items: center; gap: 0.75rem }
.brand img { width: 2rem; height: 2rem }
.badge { flex: none }
.eyebrow { font: 700 0.75rem var(--font-sans); letter-spacing: 0.07em; text-transform: uppercase; opacity: 0.8 }

/* A reading, which gets darker and hotter as the smell gets stronger. */
.smell {
  display: inline-grid;
  flex: none;
  place-items: center;
  width: 1.7em;
  height: 1.7em;
  border-radius: 50%;
  color: #22260f;
  font-weight: 700;
  line-height: 1;
}
.smell-0 { background: #e2e6e1 }
.smell-1 { background: #d3e88f }
.smell-2 { background: #f6d743 }
.smell-3 { background: #f59a38 }
.smell-4 { background: #c2341d; color: #fff }

/* Signing in */
.signed-out { visibility: hidden }
.sign-in-again { width: 26rem; border: 0; background: none; box-shadow: none }
.sign-in-again[open] { display: grid; gap: 1rem }
.sign-in-again > .row { order: -1 }
.sign-in-again::backdrop { background: var(--background) }

/* Each stage of a ride draws a ticket, the bus and its controls, and this places them. */
.ride {
  display: grid;
  grid-template-columns: minmax(0, 1fr);
  align-content: start;
  align-items: start;
  gap: 1rem;
  width: 100%;
  max-width: 82rem;
  scroll-margin-top: 5rem;
  margin-inline: auto;
  padding: 1rem;
}

@media (min-width: 48rem) {
  .ride {
    grid-template: "sign sign" "bus ticket" "bus controls" "bus chatter" 1fr / minmax(19rem, 25rem) minmax(24rem, 1fr);
    column-gap: 1.5rem;
  }
  .route-sign { grid-area: sign }
  .ride > .ticket { grid-area: ticket }
  .bus-bay { grid-area: bus }
  .controls { grid-area: controls }
  .chatter { grid-area: chatter }
}

@media (min-width: 76rem) {
  .ride { grid-template: "sign sign sign" "bus ticket chatter" "bus controls chatter" 1fr / 24rem minmax(0, 1fr) 18rem }
}

.bus-bay { display: grid; gap: 0.75rem }
.caption { color: var(--muted-foreground); font-size: 0.875rem; text-align: center }

/* The two circles are the notches that a conductor punches. */
.ticket {
  padding: 1rem 1.5rem;
  border-radius: var(--radius);
  background:
    radial-gradient(circle at left, var(--background) 0.55rem, transparent 0.6rem),
    radial-gradient(circle at right, var(--background) 0.55rem, transparent 0.6rem),
    var(--ticket);
}
.ride-code { font: 700 2rem/1.2 var(--font-sign); letter-spacing: 0.15em }

/* One line of a turn or a vote: what to choose, and then the choices. */
.choice { display: flex; flex-wrap: wrap; align-items: center; gap: 0.5rem }
.choice > p { flex: 1 1 100%; margin: 0; font-weight: 600 }
.choice small { margin-inline-start: 0.5rem; color: var(--muted-foreground); font-weight: 400 }
.choice select { width: 12rem }
