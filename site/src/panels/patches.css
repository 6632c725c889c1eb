.hunch { display: flex; flex: none; align-items: center; justify-content: space-between; gap: 8px; padding: 4px 8px; border: 1px dashed var(--pencil); border-radius: 8px; font-size: .875rem; outline: none }
.hunch button { flex: none; font: inherit }

/* It stays in the page, so that a screen reader hears the first thing that it says. */
.hunch.unused { position: absolute; padding: 0; border: 0 }

.patch { outline: none }
h3 { position: sticky; top: 0; margin: 0; padding: 6px 0 4px; background: var(--paper); font-size: 1rem }
ul { display: grid; grid-template-columns: repeat(auto-fill, minmax(9.5rem, 1fr)); gap: 3px 6px; margin: 0; padding: 0; list-style: none }
li { margin: 0 }
.nowhere { font-size: .875rem; color: var(--muted-foreground) }

.spot { display: flex; align-items: center; gap: 3px; width: 100%; min-height: 30px; padding: 2px 5px; border: 1.5px solid transparent; border-radius: 8px; background: #f6eed9; font-size: .8125rem; text-align: start; outline-offset: -2px; scroll-margin-top: 2.25rem }
.spot b { margin-inline-start: auto; font-variant-numeric: tabular-nums }
.spot :global(svg) { flex: none; width: 12px; height: 12px }
.spot:enabled:hover { background: var(--rule) }
.spot:disabled { opacity: 1 }
.spot[aria-pressed=true] { border: 1.5px dashed var(--pencil); background: #fff }

@media (pointer: coarse) {
  .spot { min-height: 40px }
}
