.choices { display: flex; flex-direction: column; gap: 0.35rem; }

.choice {
  display: grid;
  grid-template-columns: 1fr auto;
  gap: 0 0.5rem;
  padding: 0.4rem 0.6rem;
  border: 1px solid var(--border);
  border-radius: var(--radius);
  font-size: 0.9rem;
  line-height: 1.3;
  text-align: start;
}

.choice:hover, .choice[aria-pressed=true] { border-color: var(--primary); background: var(--accent); }
.choice small { grid-column: 1 / -1; color: var(--muted-foreground); }
.free { color: var(--muted-foreground); font-size: 0.8rem; }

small.verdict { color: var(--room); }
small.verdict.pity { color: var(--unmet); }
small.verdict.harmful { color: var(--broken); }
.verdict::first-letter { text-transform: uppercase; }

.leaving { display: grid; gap: 0.2rem; text-align: center; }
.bound { min-height: 2.6em; line-height: 1.3; }
