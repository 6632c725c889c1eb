.rosettes { display: grid; grid-template-columns: repeat(3, 1fr); gap: 6px; margin: 0; padding: 0; list-style: none }
.rosettes li {
  display: grid;
  justify-items: center;
  gap: 2px;
  margin: 0;
  padding: 8px 2px;
  border: 1px dashed #c9bba0;
  border-radius: 10px;
  color: var(--muted-foreground);
  font-size: .8125rem;
  text-align: center;
}
.rosettes :global(svg) { width: 26px; height: 26px; opacity: .45 }

.rosettes .won { border: 1px solid #e0a100; background: #ffeaa6; color: var(--berry); font-weight: 700; animation: award .4s .5s backwards }
.won :global(svg) { fill: #ffc928; opacity: 1 }
.rosettes .won:nth-child(2) { animation-delay: .8s }
.rosettes .won:nth-child(3) { animation-delay: 1.1s }
@keyframes award { from { scale: .6; opacity: 0 } }
