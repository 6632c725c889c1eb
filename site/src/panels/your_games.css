.your-games { width: min(440px, 100vw - 16px); max-width: none; background: var(--paper); color: var(--ink) }
h2 { font-size: 1.35rem; outline: none }

.games { margin: 10px 0 0; padding: 0; list-style: none }
.games li { margin: 0; border-bottom: 1px solid var(--rule) }
.games button { display: flex; align-items: center; justify-content: space-between; gap: 8px; width: 100%; min-height: 44px; padding: 6px 8px; text-align: start; white-space: normal; outline-offset: -2px }
.games button:enabled:hover, .games [aria-current] { background: #f6e7ea }
.games [aria-current] { font-weight: 700 }
