.summary { display: flex; flex-wrap: wrap; align-items: center; gap: 1rem 2.5rem }
hgroup { flex: 1 1 26rem }
h2 { font-size: clamp(1.5rem, 2.6vw, 2.1rem); line-height: 1.15 }
p { margin-top: 0.35rem; font-size: 1rem }

dl { display: flex; gap: clamp(0.9rem, 2.5vw, 2rem); margin: 0 }
dt, dd { margin: 0; color: var(--muted-foreground); font-size: 0.8rem }
.figure { color: var(--foreground); font-size: clamp(1.3rem, 2.4vw, 1.75rem); font-weight: 700; line-height: 1.25 }

@media (width < 30rem) {
  dl { flex: 1; flex-direction: column; gap: 0.5rem }
  dl > div { display: grid; grid-template-columns: 1fr auto; align-items: center }
  .figure { grid-area: 1 / 2 / 3 }
}
