#!/usr/bin/env node
// On every screen, and however the page is scrolled, a refusal's reason comes into view, and so does
// all of her walk.
import assert from "node:assert/strict"
import { withChromium } from "./support/chromium.mjs"
import { barnPuzzle, nameOf, openGame, screens } from "./support/screens.mjs"

// Each has the presses that lead up to it, the one that's refused, and those that clear up after it.
const refusals = [
  [["Barn–Oak", "Oak–Pond"], "Home–Oak", ["Open all"]],
  [[], "Home", []],
  [["Go picking"], "Barn–Oak", ["Keep watching"]],
]

// Returns what's wrong with how `wanted` shows, once `pressed` has been scrolled to one edge of the
// window and pressed.
async function faultAfter(pressed, edge, wanted) {
  target(pressed).scrollIntoView({ block: edge })
  await press(pressed)
  await drawn()
  const { left, top, right, bottom } = target(wanted).getBoundingClientRect()
  const { clientWidth, clientHeight, scrollWidth } = document.documentElement
  if (target(wanted).textContent === "") return `${pressed} shows no ${wanted}`
  if (scrollWidth > clientWidth) return `the page scrolls sideways after ${pressed}`
  if (Math.min(left, top, clientWidth - right, clientHeight - bottom) < 0) return `${wanted} isn't in view after ${pressed}`
}

async function refusalFaultsOn(page) {
  const found = []
  for (const edge of ["start", "end"]) {
    for (const [before, refused, after] of refusals) {
      await page.press(...before)
      found.push(await page.run(faultAfter, refused, edge, ".notice"))
      await page.press(...after)
    }
  }

  return found
}

// She never leaves the map. With less motion she's home at once, and her trail has to be seen.
async function walkFaultsOn(page) {
  const found = []
  for (const [edge, motion] of [["start", "no-preference"], ["end", "no-preference"], ["start", "reduce"]]) {
    await page.send("Emulation.setEmulatedMedia", { features: [{ name: "prefers-reduced-motion", value: motion }] })
    found.push(await page.run(faultAfter, "Send her home", edge, ".map"))
    await page.press("New puzzle", "Start afresh")
  }

  return found
}

await withChromium(process.env.SITE, async open => {
  const found = []
  await Promise.all([...Map.groupBy(screens, screen => screen.textSize).values()].map(async group => {
    const page = await openGame(open, barnPuzzle)
    for (const screen of group) {
      await page.showOn(screen)
      const faults = new Set([...await refusalFaultsOn(page), ...await walkFaultsOn(page)].filter(Boolean))
      found.push(...[...faults].map(fault => `At ${nameOf(screen)}, ${fault}.`))
    }
  }))

  assert(found.length === 0, `${found.length} faults:\n${found.join("\n")}`)
})
