.hotels { display: flex; flex: none; align-items: flex-start; gap: 0.5rem; padding: 0.6rem 0.75rem 0; }

/* However many hotels there are, and however long their names, they all show. */
.segmented { display: flex; flex: 0 1 auto; flex-wrap: wrap; min-width: 0; }
.segmented button { flex: none; max-width: min(100%, 16rem); }
.segmented span { overflow: hidden; text-overflow: ellipsis; white-space: nowrap; }
.segmented button[aria-pressed=true] { color: var(--room); }

.hotel-buttons { display: flex; flex: none; padding-top: 2px; }
