.directory { flex: 1; min-width: 0; padding: 1.25rem max(1rem, (100% - 56rem) / 2); overflow-y: auto; }
