.tally.room { --tone: var(--room); }
.tally.bus { --tone: var(--bus); }
.tally { align-self: end; }
.tally p { margin: 0; font-size: 0.85rem; }
.tally b { color: var(--tone); font-size: 1.05rem; }
.tally small { color: var(--muted-foreground); }
.roommates { grid-column: 1 / -1; }

.bar { height: 6px; margin: 0.2rem 0; border-radius: 3px; background: var(--border); overflow: hidden; }
.bar > div { height: 100%; background: var(--tone); transition: width 0.5s; }
