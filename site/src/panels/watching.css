.remark { margin-top: 16px; font-family: var(--font-heading); font-size: 1.3rem; font-style: italic; line-height: 1.3; color: var(--trail) }
