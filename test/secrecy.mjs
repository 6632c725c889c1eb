#!/usr/bin/env node
// Plays two puzzles that send her the same ways, side by side in Chromium, and compares all of the
// two pages' HTML. A page test can't do that, since it has to name each attribute that it reads.
import assert from "node:assert/strict"
import { withChromium } from "./support/chromium.mjs"
import { openGame } from "./support/screens.mjs"

// These are the pairs in site/src/secrecy.tests. The hunch is right in just the first of each.
const pairs = [
  { village: 1, puzzles: [0, 22], hunch: "3 on Barn–Oak", walk: ["Pond", "Barn", "Oak", "Home"] },
  { village: 2, puzzles: [43, 1763], hunch: "4 on Barn–Forge", walk: ["Well", "Dovecote", "Mill", "Home"] },
  { village: 3, puzzles: [1234, 57586], hunch: "5 on Barn–Hives", walk: ["Pond", "Oak", "Orchard", "Home"] },
]

const keptGame = ".games li:nth-child(2) button"
const forecastWays = ".forecast button"

// The game is seen in Your games as the open one and as a kept one, before and after it's begun.
function pressesBeforePicking(hunch, walk) {
  return [
    "Your games", "Close", "New puzzle", "Your games", keptGame,
    "How to play", "Got it", "Lanes", "Diary", "Barn", "Home", "Patches", hunch,
    "Ask Gran", "Send her home", "Your games", "Close", "Skip to the end", "Lanes",
    "Next afternoon", "Patches", "Ask Gran", "Send her home", "Skip to the end", "What would Gran have tried?",
    "Your games", "Close", "New puzzle", "Start afresh", "Your games", keptGame,
    "Next afternoon", "Ask Gran", "Diary", forecastWays, "Close",
    "Patches", "Go picking", ...walk, "Set out",
  ]
}

// Both pages draw the same random numbers, so that even their ids have to match.
function removeChance() {
  let state = 1
  const next = () => state = state * 48271 % 2147483647
  Math.random = () => next() / 2147483647
  crypto.getRandomValues = array => {
    new Uint8Array(array.buffer, array.byteOffset, array.byteLength).forEach((_, at, bytes) => bytes[at] = next())
    return array
  }

  crypto.randomUUID = () => `00000000-0000-4000-8000-${String(next()).padStart(12, "0")}`
}

// Waits until the page isn't waiting for a save to play back or for time to pass, and has stopped
// changing.
async function settledHtml() {
  for (let before, tries = 0; tries < 600; tries++) {
    await new Promise(resolve => setTimeout(resolve, 100))
    const html = document.documentElement.outerHTML
    const isWaiting = html.includes("Reading the diary") || document.querySelector(".waiting")
    if (html === before && !isWaiting) return html
    before = html
  }

  throw Error("the page never settled")
}

async function firstDifference(pages) {
  const [one, other] = await Promise.all(pages.map(async page => (await page.run(settledHtml)).split(/(?=<)/)))
  const at = [...one, ""].findIndex((tag, at) => tag !== (other[at] ?? ""))
  return at < 0 ? null : `${one[at]}\n${other[at]}`
}

await withChromium(process.env.SITE, async open => {
  await Promise.all(pairs.map(async ({ village, puzzles, hunch, walk }) => {
    const pages = await Promise.all(puzzles.map(puzzle => openGame(open, `/?village=${village}&puzzle=${puzzle}`, removeChance)))
    for (const label of [null, ...pressesBeforePicking(hunch, walk)]) {
      if (label) await Promise.all(pages.map(page => page.press(label)))
      const difference = await firstDifference(pages)
      assert(!difference, `In village ${village}, after ${label ?? "loading"}, the pages differ:\n${difference}`)
    }

    // The picking gives it away, which shows that a difference would have been seen.
    await Promise.all(pages.map(page => page.press("Chance it")))
    assert(await firstDifference(pages), `In village ${village}, the pages are the same after the picking.`)
  }))
})
