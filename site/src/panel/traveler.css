.profile { display: flex; align-items: center; gap: 0.25rem; }
.profile > svg { flex: none; width: 3.25rem; }
.profile p { flex: 1; margin: 0 0 0 0.25rem; font-size: 0.9rem; line-height: 1.3; }
.profile button { flex: none; }
