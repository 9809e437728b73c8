.runway { display: grid; gap: 0.3rem; width: 100%; min-width: clamp(10rem, 24vw, 22rem); padding-top: 0.4rem; text-align: start }
.track { position: relative; display: flex; height: 0.65rem; border-radius: 0.2rem; background: var(--muted) }
.bar { border-radius: inherit; background: var(--lasting) }
.bar.short { background: var(--running-out) }
.bar.saved { background: repeating-linear-gradient(120deg, var(--lasting) 0 1.5px, transparent 1.5px 6px) }
.bar.runs-on { mask-image: linear-gradient(to right, black 85%, transparent) }
.flight { position: absolute; inset-block: -0.3rem; border-left: 2px solid var(--foreground) }
small { white-space: normal }
small:not(.warning) { color: var(--muted-foreground) }
