.legend {
  display: grid;
  grid-template-columns: 1fr 1fr;
  gap: 0.25rem 0.75rem;
  margin: auto 0 0;
  padding: 0.75rem 0 0;
  border-top: 1px solid var(--border);
  color: var(--muted-foreground);
  font-size: 0.8rem;
  list-style: none;
}

li { display: grid; grid-template-columns: 1.4rem auto; align-items: center; gap: 0.4rem; margin: 0; }
li > :global(*) { justify-self: center; }

.band { width: 1.4rem; height: 0.8rem; border-radius: 1rem; }
.band.room { background: var(--room-wash); }
.band.bus { background: var(--bus-wash); }
.band.oversized { background: var(--broken-wash); }
.ring { width: 0.9rem; height: 0.9rem; border: 2px solid var(--gold); border-radius: 50%; }
.thread { width: 1.4rem; }
.thread.broken { border-top: 3px solid var(--broken); }
.thread.unmet { border-top: 2px dashed var(--unmet); }
