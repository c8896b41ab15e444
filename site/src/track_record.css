.trial { flex: 1; padding: 0.5rem 0; border-top: 1px solid var(--border) }
.trial:last-child { padding-bottom: 0 }
h3 { font-size: 0.8rem; line-height: 1.6 }

.line {
  display: grid;
  grid-template-columns: 3rem 1fr 3.2rem 3.7rem;
  align-items: center;
  gap: 0.4rem;
  font-size: 0.8rem;
  white-space: nowrap;
}

.bar { height: 0.6rem }
b, .muted { text-align: right }
