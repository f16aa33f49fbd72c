.zone.circle { --edge: var(--room); --wash: color-mix(in srgb, var(--room-wash) 45%, var(--paper)); }
.zone.coach { --edge: var(--bus); --wash: var(--bus-wash); }
.zone.tray { --edge: var(--muted-foreground); --wash: transparent; }
.zone.breached { --edge: var(--broken); --wash: var(--broken-wash); }

.outline { fill: var(--wash); stroke: var(--edge); stroke-width: 2; }
.tray .outline { stroke-width: 1.5; stroke-dasharray: 3 7; stroke-linecap: round; }
.zone { outline: none; }
.zone[role=button] .title { cursor: pointer; }
.zone:is(.aimed, .selected, :focus-visible) .outline { stroke-width: 6; }
.windshield { fill: var(--edge); opacity: 0.25; }
.vacancy { fill: var(--paper); stroke: var(--edge); stroke-width: 1.5; stroke-dasharray: 4 5; opacity: 0.6; }

.title rect { fill: var(--edge); }
.title text { fill: var(--paper); font-size: 15px; font-weight: 600; text-anchor: middle; }
.padlock { color: var(--paper); }
.padlock :global(svg) { stroke-width: 3; }

/* A padlock is too small to see in a large hotel, so the whole title changes color. */
.zone:not(.breached) .title:has(.padlock) > rect { fill: var(--foreground); }
