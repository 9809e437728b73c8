figure { margin: 0 }
svg { overflow: visible }
.chart { display: block; width: calc(100% - 4.5rem); height: 16rem; margin: 2rem 1rem 2.5rem 3.5rem }

svg .past { color: var(--primary-text) }
svg .paced { color: var(--lasting) }
svg .full { color: var(--running-out) }

polygon { fill: var(--primary-text); opacity: 0.12 }
polyline { fill: none; stroke: currentColor; stroke-width: 2; vector-effect: non-scaling-stroke }
polyline.full { stroke-dasharray: 4 4 }

/* The unseen edge makes a dot easier to point at. */
circle { fill: currentColor; stroke: transparent; stroke-width: 12 }

.grid { stroke: var(--border) }
.flight { stroke: var(--foreground); stroke-width: 2 }
text { fill: var(--muted-foreground); font-size: 0.75rem }
.level { text-anchor: end; dominant-baseline: middle }
.date { text-anchor: middle }
.flight-label { fill: var(--foreground); font-weight: 600; text-anchor: end }
.flight-label.early { text-anchor: start }

figcaption { display: flex; flex-wrap: wrap; gap: 0.25rem 1.5rem }
figcaption span { display: flex; align-items: center; gap: 0.5rem; color: var(--foreground) }
figcaption span::before { content: ""; width: 1.25rem; border-top: 3px solid var(--primary-text) }
figcaption .paced::before { border-color: var(--lasting) }
figcaption .full::before { border-top: 3px dashed var(--running-out) }
