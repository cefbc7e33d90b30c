h2 { margin: 0.5rem 0 -0.75rem; font-size: 1.1rem }

.stop { flex: 1; min-width: 0; gap: 0.25rem; overflow-wrap: anywhere }
.stop textarea { min-height: 2.25rem; font-size: 0.85rem }
