.dial { position: relative; display: grid; place-items: center; width: 14.5rem; height: 14.5rem; margin: -0.75rem auto 0 }

.dial button {
  position: absolute;
  display: grid;
  place-content: center;
  gap: 0;
  width: 19.5%;
  height: 19.5%;
  min-height: 0;
  padding: 0;
  border-radius: 50%;
  background: var(--muted);
  font-size: 0.75rem;
  font-weight: 600;
  line-height: 1.1;
  text-align: center;
  translate: -50% -50%;
  transition: background 0.15s;
}

.dial button:hover { box-shadow: inset 0 0 0 2px var(--primary) }
.dial button[aria-pressed="true"] { background: var(--primary); color: var(--primary-foreground) }
.dial button small { color: inherit; font-size: 0.6875rem; font-weight: 400 }

.dial p { display: grid; gap: 0.125rem; width: 48%; line-height: 1.2; text-align: center }
.dial p small { color: var(--muted-foreground); font-size: 0.6875rem }
