.headline h2 { font: 400 clamp(1.4rem, 2.3vw, 2rem) / 1.15 var(--serif); letter-spacing: -0.01em }
.headline strong { color: var(--primary-text); font-weight: 700; white-space: nowrap }
.headline p { margin-top: 0.25rem; color: var(--muted-foreground) }

.funnel { display: flex; flex-direction: column; gap: 0.75rem; padding: 1rem 1.125rem }
.funnel ol { display: grid; flex: 1; gap: 0.625rem; align-content: space-around; margin: 0; padding: 0 }
.funnel li { display: grid; grid-template-columns: 1fr auto; gap: 0.25rem 0.75rem; align-items: end }
.funnel span { font-size: 0.8125rem; line-height: 1.25 }
.funnel b { font-size: 1.125rem; line-height: 1; font-variant-numeric: tabular-nums }

.track { grid-column: 1 / -1; height: 7px; border-radius: 4px; background: #ffffff14 }
.track div { height: 100%; border-radius: inherit; background: var(--tone); transition: width 0.2s }
