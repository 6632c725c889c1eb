header { display: flex; flex-wrap: wrap; align-items: center; gap: 8px 12px; margin-bottom: 10px }
h1 { margin: 0 auto 0 0; font-size: 1.9rem; font-style: italic }
.tools { display: flex }
.tools button:hover, .segmented { background: #e7dab9 }
.segmented [aria-pressed=true] { background: var(--paper) }

.best { display: flex; gap: 2px }
.best span { width: 7px; height: 7px; border: 1px solid #9a8768; border-radius: 50% }
.best .earned { border-color: #9c6b00; background: #ffc928 }

/* The page is narrow in these windows, so the header is trimmed. That keeps it to one line with a
   mouse and text of the usual size. A finger's larger buttons, or larger text, can wrap it to two. */
@media (960px <= width < 1110px), (width >= 960px) and (height < 620px) {
  h1 { font-size: 1.5rem }
  .tools :last-child .wide-only { display: none }
}

@media (width < 960px) {
  h1 { font-size: 1.5rem }
  .segmented { order: 1; flex-wrap: wrap; width: 100% }
  .segmented button { flex: 1; gap: 4px; padding-inline: 2px; font-size: .8125rem }
}
