.countdown { display: grid; gap: 0.35rem; padding: 1.75rem clamp(1rem, 3vw, 2rem) 2.5rem; border-radius: 1rem }
h1, p { margin: 0 }
h1 { font-size: clamp(1.5rem, 4vw, 2.4rem); color: inherit }
p { color: #c3d6ee }
.week { color: #7df0c8; font-size: 0.8rem; font-weight: 600; letter-spacing: 0.09em; text-transform: uppercase }

.route { display: flex; align-items: center; gap: 0.35rem; max-width: min(26rem, 48%); margin-top: 0.6rem }
.route span { height: 3px; border-radius: 2px; background: #7df0c8 }
.route::after { content: ""; flex: 1; border-top: 2px dotted #ffffff66 }
.plane { flex: none; rotate: 45deg }
