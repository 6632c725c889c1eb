.notebook { display: flex; flex-direction: column; flex: 1; gap: 4px }
header { display: flex; align-items: baseline; justify-content: space-between; gap: 8px }
.hidings b { font-size: 1.15rem; color: var(--berry) }
header, .notebook > :global([role=tablist]) { flex: none }
.pages { margin: 0; padding: 0; overflow-y: auto }
.blank { padding-block: 8px; color: var(--muted-foreground) }

.diary { margin: 0; padding: 0; list-style: none }
.diary li { margin: 0; border-bottom: 1px solid var(--rule) }
.entry { display: flex; align-items: center; justify-content: start; gap: 10px; width: 100%; padding: 7px 6px; text-align: start; outline-offset: -2px }
.entry:hover, .entry[aria-pressed=true] { background: #f6e7ea }
.day { flex: none; width: 26px; border-radius: 50%; background: var(--berry); color: var(--paper); font-weight: 700; line-height: 26px; text-align: center }
.lines { display: grid; white-space: normal }
.lines small { color: var(--muted-foreground) }

/* Beside the map, the pages scroll within the room that's left. If that's too little, the page grows. */
@media (width >= 960px) {
  .pages { flex: 1; contain: size; min-height: max(160px, 10rem) }
}
