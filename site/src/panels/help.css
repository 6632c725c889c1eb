.help { width: min(620px, 100vw - 16px); max-width: none; background: var(--paper); color: var(--ink) }
h2 { font-size: 1.5rem; outline: none }
.help > p, ol { margin-block: 10px }
ol li { margin-block: 4px }

.key { display: grid; gap: 2px; margin: 0; padding: 0; list-style: none; font-size: .8125rem }
.key li { display: flex; align-items: center; gap: 12px; margin: 0 }
.key svg { flex: none; width: 62px; height: 38px }
