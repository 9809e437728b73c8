.sky { position: absolute; inset: 0; z-index: -1; width: 100%; height: 100% }
circle { fill: white; opacity: 0.55 }
.aurora { fill: none; stroke: #3ef0b4; stroke-width: 46; opacity: 0.42; filter: blur(22px) }
.aurora.violet { stroke: #9b7bff; stroke-width: 38 }
.lab { fill: #050b18 }
.windows { fill: #ffc46b }
.ice { fill: #86a9cc }
