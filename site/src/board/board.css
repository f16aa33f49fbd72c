#board { display: block; width: 100%; height: 100%; user-select: none; touch-action: none; --glide: 0.55s; }
#board.carrying { --glide: 0s; }

.stage { display: flex; flex: 1; flex-direction: column; min-width: 0; background: var(--paper); }
.canvas { position: relative; flex: 1; min-height: 0; }

.prompt { position: absolute; inset: 12% 1rem auto; text-align: center; pointer-events: none; }
.prompt h2 { font-family: var(--font-heading); font-size: 1.6rem; }
.prompt p { margin-inline: auto; color: var(--muted-foreground); }

.loop { fill: currentColor; fill-opacity: 0.1; stroke: currentColor; stroke-width: 3; stroke-linejoin: round; pointer-events: none; }
.wire { stroke: currentColor; stroke-width: 4; stroke-linecap: round; pointer-events: none; }
.wire.wish { stroke-width: 2.5; stroke-dasharray: 7 7; }
.room { color: var(--room); }
.bus { color: var(--bus); }

@media (width <= 56rem) {
  .stage { flex: none; }
  .canvas { flex: none; height: min(52dvh, 90vw); }
}

/* Its height is fixed, so that the board doesn't change size under a gesture. */
.caption {
  display: grid;
  flex: none;
  place-items: center;
  height: 2.75rem;
  max-width: none;
  margin: 0;
  padding: 0 1rem;
  overflow: hidden;
  color: var(--muted-foreground);
  font-size: 0.875rem;
  line-height: 1.25;
  text-align: center;
}

.caption.told { background: var(--room-wash); color: var(--foreground); font-weight: 600; }
.caption.harmful { background: var(--broken-wash); }
