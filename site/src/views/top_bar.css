header { display: flex; flex-wrap: wrap; align-items: end; gap: 0.75rem; margin-bottom: 1.1rem }

.titles { flex: 1 1 16rem; min-width: 0 }
.tools { display: flex; flex-wrap: wrap; align-items: center; gap: 0.4rem }

h1 { margin: 0; font-size: clamp(1.8rem, 5vw, 2.4rem); line-height: 1.15; overflow-wrap: anywhere }
h1 .badge { font-family: var(--font-sans); letter-spacing: 0; vertical-align: middle }

.eyebrow { display: flex; align-items: center; gap: 0.45rem; margin: 0 0 0.15rem }
.eyebrow img { width: 1.1rem; height: 1.1rem }
