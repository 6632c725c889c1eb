.setup { display: flex; justify-content: space-between; gap: 8px }

.forecast p { margin-top: 6px; min-height: 2lh; font-size: .875rem; color: var(--muted-foreground) }
.shares { display: flex; gap: 2px; height: 14px; border-radius: 7px; overflow: hidden }
.shares span { min-width: 3px; flex-basis: 0; background: var(--trail); transition: flex-grow .25s }
.shares span:nth-child(3n + 2) { background: var(--berry) }
.shares span:nth-child(3n) { background: #e39ac0 }
.shares span:only-child { background: #cfc4b2 }
.forecast button { font: inherit }

.ways { width: min(620px, 100vw - 16px); max-width: none; background: var(--paper); color: var(--ink) }
.ways h2 { outline: none }
.ways li { margin-block: 4px }
