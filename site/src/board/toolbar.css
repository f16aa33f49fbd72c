.tools { display: flex; flex: none; flex-wrap: wrap; align-items: center; gap: 0.5rem; padding: 0.6rem 0.75rem 0; }

.kit {
  display: flex;
  align-items: center;
  gap: 2px;
  padding: 3px;
  border: 1px solid var(--border);
  border-radius: calc(var(--radius) + 3px);
  background: var(--card);
}

.kit.room { --tone: var(--room); --wash: var(--room-wash); }
.kit.bus { --tone: var(--bus); --wash: color-mix(in srgb, var(--bus) 22%, var(--card)); }
.kit b { padding: 0 0.4rem; color: var(--tone); font-size: 0.8rem; }
.kit button { padding-inline: 0.45rem; white-space: nowrap; }
.kit button[aria-pressed=true] { background: var(--wash); color: var(--foreground); }

.adders { display: flex; gap: 0.35rem; margin-left: auto; }

.sample { width: 1rem; border-top: 3px solid var(--tone); }
.sample.wish { border-top: 2px dashed var(--tone); }

@media (width <= 56rem) {
  .tools { gap: 0.35rem; padding-bottom: 0.25rem; }
  .kit { flex-wrap: wrap; }
  .kit b { min-width: 3.1rem; }
  .adders { flex-wrap: wrap; margin-left: 0; }
  .adders button { white-space: nowrap; }
}
