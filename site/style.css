@import "stet/look";

@palette { color: #0d6b56; gray: warm }

:root {
  --font-heading: "Iowan Old Style", "Palatino Linotype", Palatino, Georgia, "Liberation Serif", serif;
  --paper: light-dark(#faf6ec, #191d1c);
  --gold: light-dark(#c8941a, #e0b040);

  /* Rooms are green and buses blue, wherever they appear. Red is kept for what's broken. */
  --room: light-dark(#12805f, #4cc79e);
  --room-wash: light-dark(#c5e6d3, #1f4537);
  --bus: light-dark(#2f66b8, #7fadf5);
  --bus-wash: light-dark(#e4ebf3, #212c3a);
  --broken: light-dark(#c62828, #ff7b72);
  --broken-wash: light-dark(#f8cdc6, #5a2723);
  --unmet: light-dark(#b26a00, #f0b04a);
}

.app { display: flex; flex-direction: column; }

/* While store.is_catching_up, a click could save an outdated trip. This stops clicks, but for those
   that choose a screen, and Page in app.stet stops keys. */
.catching-up :is(main, .top-buttons) { pointer-events: none; }

.top {
  display: flex;
  align-items: center;
  gap: 0.75rem;
  padding: 0.6rem 1rem;
  border-bottom: 1px solid var(--border);
  background: var(--card);
}

.top hgroup { display: block; min-width: 0; }
.top hgroup p { margin: 0; font-size: 0.72rem; letter-spacing: 0.06em; text-transform: uppercase; }
.top h1 { font-size: 1.2rem; line-height: 1.2; overflow: hidden; text-overflow: ellipsis; white-space: nowrap; }

.logo {
  display: grid;
  flex: none;
  place-items: center;
  width: 2.4rem;
  height: 2.4rem;
  border-radius: 50%;
  background: #0d6b56;
  color: #f3d27a;
  font-size: 1.25rem;
}

.top-buttons { display: flex; align-items: center; gap: 0.25rem; margin-left: auto; }

.top [role=tablist] { margin: 0 0 0 1.5rem; }

main { flex: 1; min-height: 0; }
.desk { display: flex; height: 100%; margin: 0; padding: 0; }
.halves { display: grid; grid-template-columns: 1fr 1fr; gap: 0.5rem 0.75rem; }

.side-panel {
  display: flex;
  flex: none;
  flex-direction: column;
  gap: 1.25rem;
  width: 23rem;
  padding: 1rem;
  overflow-y: auto;
  overflow-wrap: anywhere;
  border-left: 1px solid var(--border);
  background: var(--card);
}

.side-panel section { display: flex; flex-direction: column; gap: 0.5rem; outline: none; }
.side-panel header { display: flex; align-items: center; justify-content: space-between; gap: 0.5rem; }
.side-panel header > :last-child:not(:first-child) { flex: none; }
.side-panel h2 { margin: 0; font-size: 1.15rem; }
.side-panel h3 { margin: 0; font-size: 1rem; }
.entry { display: block; padding: 0.15rem 0 0.15rem 0.6rem; border-left: 3px solid var(--border); border-radius: 0; font-size: 0.9rem; line-height: 1.3; text-align: start; }
.entry:hover { border-color: var(--primary); }
.entry small { display: block; color: var(--muted-foreground); }
.even { display: flex; width: 100%; }
.even > * { flex: 1; }
.note { margin: 0; color: var(--muted-foreground); font-size: 0.85rem; }

@media screen and (width > 56rem) {
  .app { height: 100dvh; }
}

/* On a narrow screen the panel goes under the board, and the page scrolls. */
@media screen and (width <= 56rem) {
  .top { flex-wrap: wrap; gap: 0 0.5rem; padding: 0.5rem 0.75rem 0; }
  .top hgroup { flex: 1 1 0; }
  .top hgroup p { display: none; }
  .top h1 { font-size: 1.05rem; }
  .top-buttons { gap: 0; }
  .top-buttons button { padding-inline: 0.5rem; }
  .top [role=tablist] { order: 1; flex: 1 0 100%; justify-content: space-between; margin: 0; }
  .desk { flex-direction: column; }
  .side-panel { width: auto; border-top: 1px solid var(--border); border-left: 0; }
}

@media print {
  .top, .toasts { display: none; }
  .app, .desk { display: block; height: auto; }
}
