.all-well { display: flex; align-items: center; gap: 0.4rem; color: var(--room); }

.problem {
  --tone: var(--broken);
  padding: 0.65rem 0.75rem;
  border: 1px solid color-mix(in srgb, var(--tone) 30%, transparent);
  border-radius: var(--radius);
  background: color-mix(in srgb, var(--tone) 6%, var(--card));
}

.problem.mild { --tone: var(--unmet); }
.problem h3 { font: 600 0.9rem/1.3 var(--font-sans); color: var(--tone); }
.problem p { margin: 0.15rem 0 0; font-size: 0.85rem; }

.problem > button { margin-top: 0.3rem; font-size: 0.85rem; }

.chain { margin: 0.4rem 0 0; padding: 0; list-style: none; font-size: 0.85rem; }
.chain li { position: relative; display: flex; align-items: center; gap: 0.5rem; margin: 0; padding: 0.25rem 0 0.25rem 1.1rem; }
.chain li > div { flex: 1; min-width: 0; line-height: 1.25; }
.chain small { display: block; color: var(--muted-foreground); }
.chain button { flex: none; }

/* Each tie is drawn as a link of a chain. */
.chain li::before {
  content: "";
  position: absolute;
  inset: -3px auto -3px 0;
  width: 10px;
  border: 2px solid var(--tone);
  border-radius: 5px;
  opacity: 0.6;
}

.parts { color: var(--muted-foreground); font-variant-numeric: tabular-nums; font-weight: 400; }
.parts.enough { color: var(--room); font-weight: 700; }
