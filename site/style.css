@import "stet/look";

@palette { color: #6a2c74; gray: warm }

:root {
  --ink: #43342c;
  --paper: #fffaec;
  --berry: #55215f;
  --trail: #c2267d;
  --passed-up: #3566a8;
  --better-walk: #e07b00;
  --pencil: #474d57;
  --gate: #e8583c;
  --rule: #e2d5b8;
  --button: #efe3c6;
  --radius: 10px;
  --font-heading: "Iowan Old Style", "Palatino Linotype", Palatino, Georgia, "Liberation Serif", serif;
}

html, body { background: #f3ead3; color: var(--ink) }
html { scrollbar-gutter: stable }  /* A scroll bar that comes or goes mustn't move the map. */
p, h2 { margin: 0 }
h1, h2, h3 { font-family: var(--font-heading); color: var(--berry); letter-spacing: 0 }

.page {
  --map-shape: var(--map-width) / var(--map-height);  /* app.stet sets these two. */
  --side-padding: 20px;
  --main-gap: 16px;
  --today-height: 236px;
  max-width: 1560px;
  margin-inline: auto;
  padding: 12px var(--side-padding) 20px;
  background: none;
  color: var(--ink);
}

main { display: grid; gap: var(--main-gap) }
aside { display: flex; flex-direction: column; gap: 12px; min-width: 0 }

.board { min-width: 0 }

/* The map always fits the window, so that all of her walk can be seen at once. */
.frame {
  --most-height: calc(100svh - 16px);
  max-width: calc(var(--most-height) * var(--map-shape));
  margin-inline: auto;
  scroll-margin: 8px;
  border-radius: 14px;
  overflow: hidden;
  box-shadow: 0 0 0 1.5px #8a9c68, 0 6px 18px #43342c2e;
}

/* A notice takes the goal's place, so that it never covers the map. */
.caption { display: grid; margin-bottom: 8px }
.caption > p { grid-area: 1 / 1 }
.goal { font-size: .9375rem }
.notice { display: grid; place-items: center; padding-inline: 16px; border-radius: 12px; background: var(--ink); color: var(--paper); font-size: 1rem; text-align: center; scroll-margin: 8px }
.notice:empty { opacity: 0; pointer-events: none }
.goal:has(+ .notice:not(:empty)) { opacity: 0 }

.sheet { padding: 16px; border-radius: 14px; background: var(--paper); box-shadow: 0 0 0 1px var(--rule), 0 2px 8px #43342c14 }
.sheet h2 { font-size: 1.35rem }
.report { display: grid; gap: 6px }
.outlook { display: flex; align-items: center; gap: 14px }
.good-news { padding: 5px 10px; border-radius: 8px; background: #ffeaa6; font-weight: 700 }
.route { color: var(--trail); font-weight: 700 }
.footnote { margin-top: 8px; font-size: .8125rem; color: var(--muted-foreground) }
.limits { --row-background: var(--paper); --edge: 0px; border: 0; border-radius: 0; background: none }
.limits :is(td, th) { height: auto; padding: 4px 6px; background: none }
.actions { display: flex; flex-wrap: wrap; gap: 8px; margin-top: auto }
.actions > button:not(.primary, .ghost) { background: var(--button) }
.actions > button:not(.primary, :disabled):hover { background: var(--rule) }
.today { display: flex; flex-direction: column; flex: none; gap: 8px; min-height: var(--today-height); outline: none }

/* Side by side, the map is as large as the window's height allows. */
@media (width >= 960px) {
  .page {
    --aside-width: 400px;
    --beside-map: calc(var(--aside-width) + var(--main-gap) + 2 * var(--side-padding));
    --above-and-below-map: 128px;  /* A line of header, two of the goal, and the space round them. */
    width: min(100%, max(960px, (100dvh - var(--above-and-below-map)) * var(--map-shape) + var(--beside-map)));
  }
  main { grid-template-columns: 1fr var(--aside-width) }
  aside { min-height: 560px }
}

/* Above the afternoon, the map leaves room in the window for Skip to the end. That's at the foot
   of the afternoon's sheet, and 18px more make a margin at the window's top and bottom. */
@media (width < 960px) and (height >= 660px) {
  .frame { --most-height: calc(100svh - var(--main-gap) - var(--today-height) - 18px) }
}

/* A phone on its side has the afternoon beside the map, and the notebook below them both. */
@media (35em <= width < 960px) and (height < 660px) {
  .page { padding-inline: 12px }
  main {
    --above-map: 80px;  /* About what the goal or a notice takes, so that it fits the window too. */
    grid-template-columns: min(55%, (100svh - var(--above-map)) * var(--map-shape)) minmax(0, 1fr);
    gap: 12px;
  }
  aside { display: contents }
  .today { align-self: start }
  .notebook { grid-column: 1 / -1 }
  .goal { font-size: .8125rem }
}

@media (width < 600px) {
  .page { padding: 10px 8px 20px }
  .goal { font-size: .8125rem }
}

@media (prefers-reduced-motion: reduce) {
  * { animation: none !important; transition: none !important }
}
