.lists { flex: 1; display: flex; flex-direction: column; align-items: center; gap: 1.25rem; padding: 1.25rem 1rem 3rem; overflow-y: auto; background: var(--paper); }
.lists > * { flex: none; width: min(100%, 56rem); }
.print-bar { display: flex; align-items: center; justify-content: space-between; gap: 1rem; }

.paper {
  padding: clamp(1rem, 4vw, 2.5rem);
  border: 1px solid var(--border);
  border-radius: 4px;
  background: var(--card);
  box-shadow: 0 2px 10px rgb(0 0 0 / 6%);
  overflow-wrap: anywhere;
}

header { display: flex; flex-wrap: wrap; align-items: baseline; justify-content: space-between; gap: 0 1rem; }
header > * { margin: 0; }
.paper > .heading header { margin-bottom: 1.25rem; padding-bottom: 0.5rem; border-bottom: 3px double var(--gold); }
.paper h2 { font: 700 1.7rem/1.2 var(--font-heading); }
.caution { margin: 0 0 0.75rem; padding-left: 0.6rem; border-left: 3px solid var(--broken); color: var(--broken); font-size: 0.9rem; }

.rolls { display: grid; grid-template-columns: repeat(auto-fill, minmax(min(100%, 19rem), 1fr)); gap: 0 2rem; }
.roll { margin-bottom: 1.25rem; }
.room .roll { break-inside: avoid; }
.roll header { border-bottom: 1.5px solid var(--foreground); }
.roll h3 { font-size: 1.05rem; }
.roll small { color: var(--muted-foreground); }
.unplaced h3 { color: var(--broken); }

ol { margin: 0; padding: 0; list-style: none; counter-reset: line; font-size: 0.9rem; }
li { display: flex; align-items: baseline; gap: 0.5rem; margin: 0; padding: 0.2rem 0; border-bottom: 1px solid var(--border); break-inside: avoid; }
li::before { counter-increment: line; content: counter(line); flex: none; min-width: 1.5em; color: var(--muted-foreground); font-size: 0.75rem; text-align: end; }
li b { font-weight: 600; }
.remark { margin-left: auto; text-align: end; overflow-wrap: normal; }
.remark > span { display: block; }

@media print {
  .lists { display: block; padding: 0; overflow: visible; background: none; }
  .print-bar { display: none; }
  .paper { padding: 0; border: 0; box-shadow: none; }
  .paper + .paper { break-before: page; }
  .rolls { grid-template-columns: 1fr 1fr; }

  /* A browser repeats only a table's header, and only if that takes under a quarter of the page. */
  .paper, .roll { display: table; table-layout: fixed; width: 100%; }
  .heading { display: table-header-group; break-inside: avoid; break-after: avoid; }
  .paper h2 { font-size: 1.3rem; }

  /* Each driver gets pages of his own, apart from the cautions and the unplaced. */
  .rolls.bus { display: block; }
  .bus > .roll + .roll, .caution + .bus > .roll, .bus:has(.roll) + .unplaced { break-before: page; }
  .bus .remark > span { display: inline-block; margin-left: 1rem; }
}
