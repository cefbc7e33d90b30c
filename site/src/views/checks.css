h2 { margin: 0 0 0.5rem; font-size: 1.1rem }
ul { display: grid; gap: 0.5rem; margin: 0; padding: 0; list-style: none }

.note, .count { --tone: light-dark(#9a5b00, #f0b455) }
.serious { --tone: light-dark(#b3261e, #ff8a80) }
.clear { --tone: light-dark(#2c6e49, #7fd0a0) }

.note {
  display: flex;
  flex-wrap: wrap;
  align-items: center;
  gap: 0.5rem 0.75rem;
  margin: 0;
  padding: 0.7rem 0.9rem;
  border: 1px solid color-mix(in srgb, var(--tone) 40%, transparent);
  border-radius: var(--radius);
  background: var(--card);
}

.note > :global(svg) { width: 1.25rem; height: 1.25rem; color: var(--tone) }
.words { display: grid; flex: 1 1 14rem; overflow-wrap: anywhere }

.count { border-color: transparent; background: color-mix(in srgb, var(--tone) 12%, transparent); box-shadow: none; color: var(--tone) }
