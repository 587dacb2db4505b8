/* How notices and a turn share the screen, so that neither covers the other. Notices and then toasts
   hang from the top, and the foot is kept for the turn's form, or the button that leads to it.

   If you add a line to the turn's, the last whiff's or the vote's form, run the test "the longest
   forms fit" in src/notices_page.tests. If it fails on a tall screen, raise --form-room, and the
   same number in the @media rule below. If it fails on a short one, tighten the forms in that rule.
   The sizes here were measured on a touch screen that's 360px wide, where the most text wraps. */
:root {
  /* The longest form is a last whiff with the vote below it. From its readings to the foot of the
     screen, that takes 36.1rem. */
  --form-room: 37rem;

  /* The bell's toast, with its margin. */
  --toast-room: 3rem;

  /* That toast and two notices of two lines, which take 3.125rem each, come to 9.25rem. */
  --least-notice-room: 9.5rem;

  /* However many notices and toasts there are, they stop here. */
  --notice-room: max(var(--least-notice-room), 100dvh - var(--form-room));
}

/* This is --form-room + --least-notice-room, since a media query can't read a variable. A screen
   that short can't fit both, so its forms are tighter. The longest then takes 29.5rem, of the
   30.5rem that the notices leave on a screen that's 640px high. */
@media (max-height: calc(37rem + 9.5rem)) {
  .controls:has(#turn) { gap: 0.5rem }
  .controls form { gap: 0.5rem; padding-block: 0.75rem }
  .controls form h2 { font-size: 1rem }
  .controls .choice { row-gap: 0.25rem }
}

/* ## The top of the screen */

/* The board lies over the header, so one notice hides nothing of the game. */
.notice-board {
  position: fixed;
  inset: 0 0.5rem auto;
  z-index: 100;
  max-width: 28rem;
  max-height: calc(var(--notice-room) - var(--toast-room));
  margin-inline: auto;
  overflow-y: auto;
  anchor-name: --notice-board;
}
.newest-first { display: flex; flex-direction: column-reverse }

/* Toasts hang from the board, newest first, and are cut off where the room ends. */
.toasts {
  --toasts-inset: anchor(--notice-board bottom, 0px) 0 calc(100dvh - var(--notice-room));
  flex-direction: column-reverse;
  justify-content: start;
  width: auto;
  max-width: 29rem;
  height: auto;
  margin: 0 auto;
  padding: 0 0.5rem;
  overflow: hidden;
  pointer-events: none;
}
.toast { flex: none; margin: 0.25rem 0 0; pointer-events: auto }

/* ## The foot of the screen */

/* This button shows while the form is out of sight, and mustn't cover the chat. */
.to-turn { position: fixed; inset: auto 0 max(1rem, env(safe-area-inset-bottom)); z-index: 2; margin-inline: auto }
.ride:has(#turn) { padding-bottom: 4.5rem }

/* It scrolls the form to here. */
#turn { scroll-margin-bottom: max(0.5rem, env(safe-area-inset-bottom)) }

/* The bell's countdown appears above the form. It has to push these up, and not the form off the
   foot of the screen. */
.bus-bay, .bell { overflow-anchor: none }
