#!/usr/bin/env node
// Any spot that closes a lane's gate opens it again.
import assert from "node:assert/strict"
import { withChromium } from "./support/chromium.mjs"
import { barnPuzzle, nameOf, openGame, screens } from "./support/screens.mjs"

const firstPage = ".diary li:last-child .entry"
const twoAfternoons = ["Send her home", "Skip to the end", "Next afternoon", "Ask Gran", "Send her home", "Skip to the end"]

// Finds which lane takes a press at each point of a fine grid over the map. Then it closes each gate
// in turn, starting from the diary's first page, and tries that lane's points again. Rings, pips and
// the places' marks all change with that press, as well as the gate.
async function spotsThatAreLost(firstPage) {
  async function pressAndSettle(name) {
    await press(name)
    document.getAnimations().forEach(animation => animation.finish())
  }

  function laneAt([x, y]) {
    const map = target(".map").getBoundingClientRect()
    return document.elementFromPoint(map.x + x * map.width, map.y + y * map.height)?.closest(".lane")
  }

  await pressAndSettle(firstPage)
  const grid = Array.from({ length: 150 * 115 }, (_, at) => [at % 150 / 150, Math.floor(at / 150) / 115])
  const spotsOf = Map.groupBy(grid, laneAt)
  const found = []
  for (const lane of document.querySelectorAll(".lane")) {
    const name = lane.querySelector(".sign").ariaLabel
    await pressAndSettle(firstPage)
    await pressAndSettle(name)
    if (!lane.matches(".closed")) throw Error(`${name} didn't close`)
    const spots = spotsOf.get(lane)
    const lost = spots.filter(spot => laneAt(spot) !== lane)
    if (lost.length > 0) found.push(`${lost.length} of the ${spots.length} spots that close ${name} don't open it`)
  }

  return found
}

// The page gets shorter as this gate closes. That could scroll it, or take away its scroll bar.
async function mapMovement(firstPage, isScrolled) {
  const mapBox = () => target(".map").getBoundingClientRect()
  await press(firstPage)
  scrollTo(0, isScrolled ? scrollY + mapBox().bottom - 60 : 0)
  await drawn()
  const before = mapBox()
  await press("Home–Oak")
  const after = mapBox()
  return Math.max(...["left", "top", "right", "bottom"].map(side => Math.abs(after[side] - before[side])))
}

await withChromium(process.env.SITE, async open => {
  const found = []

  // The signs are drawn at one size on a phone, and at another on a large screen.
  await Promise.all([barnPuzzle, "/?village=2&code=f75b068a", "/?village=3&code=e2dbb154"].map(async address => {
    const page = await openGame(open, address)
    await page.press("Patches", ".spot", "Diary", ...twoAfternoons)
    for (const [width, height, hasFinger] of [[1280, 800, false], [390, 844, true]]) {
      const screen = { width, height, textSize: 16, hasFinger }
      await page.showOn(screen)
      await page.run(() => scrollTo(0, 0))
      const faults = await page.run(spotsThatAreLost, firstPage)
      found.push(...faults.map(fault => `In ${address}, at ${nameOf(screen)}, ${fault}.`))
    }
  }))

  const page = await openGame(open, barnPuzzle)
  await page.press(...twoAfternoons)
  for (const screen of screens) {
    await page.showOn(screen)
    for (const isScrolled of [false, true]) {
      const moved = await page.run(mapMovement, firstPage, isScrolled)
      if (moved >= 1) found.push(`At ${nameOf(screen)}, the map moves by ${Math.round(moved)} px as a gate closes.`)
    }
  }

  assert(found.length === 0, `${found.length} faults:\n${found.join("\n")}`)
})
