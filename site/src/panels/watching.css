.remark { margin-top: 16px; font-family: var(--font-heading); font-size: 1.3rem; font-style: italic; line-height: 1.3; color: var(--trail) }

.hindsight { display: grid; justify-items: start; gap: 2px; margin-top: 4px; padding-top: 4px; border-top: 1px solid var(--rule) }
.hindsight button { min-height: 28px; font: inherit; font-weight: 700 }

/* It may be where Skip was. The keys can't reach it by mistake, so it isn't disabled. */
.hindsight .waiting { pointer-events: none; opacity: .5 }
.hindsight p { font-size: .875rem }
