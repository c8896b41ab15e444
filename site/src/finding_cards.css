.findings { display: grid; grid-template-columns: repeat(auto-fit, minmax(min(17rem, 100%), 1fr)); gap: 0.75rem 1.25rem }

button {
  display: flex;
  align-items: center;
  justify-content: start;
  gap: 0.9rem;
  padding: 0.75rem 1.25rem;
  border: 1px solid var(--border);
  border-radius: 10px;
  background: var(--card);
  line-height: 1.35;
  text-align: left;
  white-space: normal;
}

button:hover { border-color: var(--tone) }
button[aria-pressed="true"] { border-color: var(--tone); background: color-mix(in srgb, var(--tone) 12%, var(--card)) }
b { flex: none; color: color-mix(in srgb, var(--tone) 85%, var(--foreground)); font-size: 1.9rem }
u.layers { display: inline-grid; color: var(--muted-foreground); text-underline-offset: 2px; white-space: nowrap }
