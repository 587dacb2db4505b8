/* Sizes inside the bus are in cqw, so the whole drawing scales with its width. */
.bus {
  container-type: inline-size;
  position: relative;
  width: calc(100% - 1rem);
  max-width: 24rem;
  margin-inline: auto;
  padding: 0.6rem;
  border-radius: 3rem 3rem 1.4rem 1.4rem;
  background: var(--bus-paint);
  box-shadow: inset 0 -0.25rem 0 #0002, 0 0.6rem 1.4rem -0.6rem #0005;
  direction: ltr;
}

/* Each of these is an axle, of which only the two tires show. */
.bus::before, .bus::after {
  content: "";
  position: absolute;
  inset: 20% -0.45rem auto;
  height: 11%;
  border-inline: 0.45rem solid #45453d;
  border-radius: 0.4rem;
  pointer-events: none;
}
.bus::after { top: 74% }

.cab {
  display: flex;
  align-items: center;
  justify-content: space-between;
  height: 18cqw;
  padding: 1cqw 8cqw 0;
  border-top: 5cqw solid var(--windshield);
  border-radius: 2.4rem 2.4rem 0 0;
  background: var(--bus-floor);
}

.steering-wheel, .no-durians { position: relative; width: 10cqw; height: 10cqw; border-radius: 50% }
.steering-wheel {
  border: 1.4cqw solid #6b6b60;
  background: radial-gradient(#6b6b60 28%, transparent 31%), linear-gradient(#6b6b60 0 0) center / 100% 16% no-repeat;
}
.no-durians { border: 0.9cqw solid #d23c2e; background: #fff }
.no-durians img { display: block; width: 100%; padding: 0.5cqw }
.no-durians::after { content: ""; position: absolute; inset: 45% 0; background: #d23c2e; rotate: 45deg }

.floor {
  position: relative;
  height: 122cqw;
  border-bottom: 2cqw solid var(--bus-floor);
  border-radius: 0 0 0.9rem 0.9rem;
  background: repeating-linear-gradient(#8882 0 0.6cqw, transparent 0 3cqw) center / 6cqw 100% no-repeat var(--bus-floor);
}

.seat, .rider { position: absolute; width: 20cqw; height: 21cqw; translate: -50% -50% }

.seat {
  display: flex;
  align-items: start;
  justify-content: start;
  padding: 1cqw 1.5cqw;
  border-radius: 3.5cqw;
  background: var(--seat);
  box-shadow: inset 0 -3.5cqw 0 #0002;
  color: var(--seat-text);
  font-size: 3.3cqw;
  font-weight: 700;
  line-height: 1;
  opacity: 1;
  transition: background-color 0.3s;
}
.seat:disabled { cursor: default }
.seat:enabled { cursor: pointer }
.seat:enabled:hover { filter: brightness(1.07) }
.seat[aria-pressed=true] { box-shadow: inset 0 -3.5cqw 0 #0002, 0 0 0 0.9cqw var(--foreground) }
.seat.marked { padding-left: 5.7cqw; background: var(--seat-marked) }
.seat.searched { box-shadow: inset 0 -3.5cqw 0 #0002, 0 0 0 1.2cqw #d23c2e }

/* Forced colors have no shadows. */
@media (forced-colors: active) {
  .seat.searched { outline: 1.2cqw solid CanvasText }
}

.rider { display: grid; place-items: center; pointer-events: none }
.rider :global(.avatar) { width: 11cqw; height: 11cqw; font-size: 4.6cqw; box-shadow: 0 0 0 0.6cqw var(--card) }
.name {
  position: absolute;
  bottom: -0.5cqw;
  max-width: 108%;
  padding: 0 1.2cqw;
  overflow: hidden;
  border-radius: 3cqw;
  background: var(--card);
  font-size: 3.4cqw;
  font-weight: 600;
  line-height: 1.45;
  text-overflow: ellipsis;
  white-space: nowrap;
}
.me .name { background: var(--foreground); color: var(--background) }

.fruit {
  position: absolute;
  width: 12cqw;
  translate: -90% -40%;
  filter: drop-shadow(0 0 0.4cqw #fff) drop-shadow(0 0 0.8cqw #fff);
  pointer-events: none;
}

@media (prefers-reduced-motion: no-preference) {
  .rider, .fruit { transition: left 0.6s ease-in-out, top 0.6s ease-in-out }
}
