.bus-bay :global([role=tablist]) { justify-content: center }
.bus-bay :global([role=tabpanel]) { margin: 0; padding: 0 }

.speech { position: absolute; top: -1.5cqw; right: -1.5cqw; font-size: 4.8cqw; line-height: 0 }
.below-tally { top: 6cqw; right: -2.5cqw }
.speech :global(.smell) { border-bottom-left-radius: 15%; box-shadow: 0 0 0 0.6cqw var(--card) }

/* A seat that fits has this in the one corner that nothing else is drawn over. With forced colors,
   it would otherwise be dimmed on a seat that can't be picked. */
.mark { position: absolute; top: 0; left: 0; color: var(--foreground); line-height: 0 }
.mark :global(svg) { width: 5.5cqw; height: 5.5cqw; fill: currentColor }
@media (forced-colors: active) {
  .mark { color: CanvasText }
}

.tally {
  position: absolute;
  top: -1.5cqw;
  right: -2cqw;
  z-index: 1;
  display: flex;
  align-items: center;
  gap: 0.5cqw;
  padding: 1cqw 1.8cqw;
  border-radius: 4cqw;
  background: var(--foreground);
  color: var(--background);
  font-size: 4.2cqw;
}

.next-up {
  position: absolute;
  inset: 5.5cqw 1.2cqw 5cqw;
  align-content: center;
  overflow: hidden;
  border: 0.4cqw dashed;
  border-radius: 2cqw;
  font-weight: 500;
  line-height: 1.15;
  text-align: center;
  text-overflow: ellipsis;
  white-space: normal;
}

@media (prefers-reduced-motion: no-preference) {
  .speech { animation: pop 0.3s ease-out; transform-origin: bottom left }
}
@keyframes pop { from { scale: 0 } 70% { scale: 1.2 } }
