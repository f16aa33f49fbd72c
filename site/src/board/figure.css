.figure { pointer-events: none; }
.woman { --disc: #fbe3dc; --cloth: #c2573f; }
.man { --disc: #dcebe9; --cloth: #3c6e7a; }
.woman.elder { --cloth: #9a7b8f; }
.man.elder { --cloth: #7d8f92; }

.disc { fill: var(--disc); }
.cloth { fill: var(--cloth); }
.skin { fill: #e3b48c; }
.cap { fill: #26292b; }
.beard, .elder .cap { fill: #fff; stroke: #8b9597; stroke-width: 0.8; }
.ring { fill: none; stroke: var(--card); stroke-width: 2.5; }
.elder .ring { stroke: var(--gold); stroke-width: 3.5; }

.wheelchair { color: #fff; }
.wheelchair > circle { fill: #2456a6; stroke: var(--card); stroke-width: 1.5; }
