.headline h2 { font: 400 clamp(1.4rem, 2.3vw, 2rem) / 1.15 var(--serif); letter-spacing: -0.01em }
.headline strong { color: var(--primary-text); font-weight: 700; white-space: nowrap }
.headline p { margin-top: 0.25rem; color: var(--muted-foreground) }

.funnel { display: grid; grid-template-columns: repeat(auto-fit, minmax(13rem, 1fr)); gap: 0.5rem 1.5rem; align-content: space-between; margin: 0; padding: 1rem }
.funnel li { display: grid; grid-template-columns: 1fr auto; gap: 0.2rem 0.5rem; align-items: baseline; margin: 0 }
.funnel span { font-weight: 600; line-height: 1.2 }
.funnel b { font-size: 1.125rem; line-height: 1; font-variant-numeric: tabular-nums }
.funnel small { grid-column: 1 / -1 }
.funnel li:last-child b { color: var(--glow) }

.track { display: flex; grid-column: 1 / -1; height: 5px; overflow: hidden; border-radius: 3px; background: #ffffff14 }
.track div { background: var(--tone) }
