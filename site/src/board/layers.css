.halo { fill: none; stroke-linecap: round; stroke-linejoin: round; pointer-events: none; }
.halo.bus { stroke: var(--bus-wash); stroke-width: 104; }
.halo.room { stroke: var(--room-wash); stroke-width: 70; }
.halo.oversized { stroke: var(--broken-wash); }

.strand.room { color: var(--room); }
.strand.bus { color: var(--bus); }
.strand.free { color: var(--muted-foreground); }
.strand.wish.parted, .strand.wish.threatened { color: var(--unmet); }
.strand.must.parted, .strand.must.threatened { color: var(--broken); }

.strand { cursor: pointer; }
.grip { fill: none; stroke: currentColor; stroke-opacity: 0; stroke-width: 18; }
.strand:hover .grip, .selected .grip { stroke-opacity: 0.25; }

.line { fill: none; stroke: currentColor; stroke-linecap: round; }
.must .line { stroke-width: 4.5; }
.wish .line { stroke-width: 2.5; stroke-dasharray: 7 7; }
.free .line { stroke-width: 1.5; stroke-dasharray: 1 5; }

.mark > circle { fill: var(--card); stroke: currentColor; stroke-width: 1.5; }

.name {
  font-size: 15px;
  font-weight: 600;
  text-anchor: middle;
  fill: var(--foreground);
  stroke: var(--paper);
  stroke-width: 3.5;
  stroke-linejoin: round;
  paint-order: stroke;
}

/* Travelers glide to their new places, and the lines between them follow. */
@media (prefers-reduced-motion: no-preference) {
  .person, .mark { transition: translate var(--glide) ease-in-out; }
  .line, .grip, .halo { transition: d var(--glide) ease-in-out; }
}

.person { cursor: pointer; outline: none; }
.glow { fill: transparent; stroke: transparent; stroke-width: 3; }
.person:hover .glow { fill: color-mix(in srgb, var(--foreground) 10%, transparent); }
.person[aria-pressed=true] .glow { fill: var(--card); stroke: var(--foreground); }
.person:focus-visible .glow { stroke: var(--ring); stroke-dasharray: 5 3; }
.whereabouts { font-size: 11.5px; font-weight: 400; fill: var(--muted-foreground); }
