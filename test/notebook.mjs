#!/usr/bin/env node
// On every screen and at every stage, each part of the notebook has room, and can be scrolled to
// its end.
import assert from "node:assert/strict"
import { withChromium } from "./support/chromium.mjs"
import { barnPuzzle, nameOf, openGame, screens } from "./support/screens.mjs"

const sendHer = ["Send her home", "Skip to the end"]

// Each follows on from the last. A hunch and "You know enough" both take room from the pages.
const stages = {
  "at the start": [],
  "during her walk": ["Patches", "3 on Barn–Oak", "Send her home"],
  "planning": ["Skip to the end", "Barn", "Home–Oak"],
  "with Gran's answer": [
    ...sendHer, "School", "Open all", "Barn–Oak", "Pond–School", ...sendHer,
    "Diary", ".diary li:last-child .entry", "What would Gran have tried?",
  ],
  "picking": ["Go picking", "Barn", "Oak", "Home"],
  "at the ending": ["Set out", "Chance it"],
}

async function faults() {
  const found = []
  for (const part of ["Diary", "Lanes", "Patches"]) {
    target(part).click()
    await new Promise(resolve => setTimeout(resolve))
    const pages = target(".pages")
    const holds = pages.scrollHeight
    if (pages.clientHeight < Math.min(150, holds)) found.push(`${part} has ${pages.clientHeight} px for ${holds}`)

    if (getComputedStyle(pages).overflowY === "auto") pages.scrollTop = holds
    const last = [...pages.querySelectorAll("li, p")].at(-1)
    scrollBy(0, last.getBoundingClientRect().bottom - innerHeight / 2)
    const { left, right, bottom } = last.getBoundingClientRect()
    const seen = document.elementFromPoint((left + right) / 2, bottom - 12)
    if (!last.contains(seen)) found.push(`the end of ${part} can't be scrolled to`)
  }

  return found
}

await withChromium(process.env.SITE, async open => {
  const page = await openGame(open, barnPuzzle)
  const found = []
  for (const [stage, presses] of Object.entries(stages)) {
    await page.press(...presses)
    for (const screen of screens) {
      await page.showOn(screen)
      found.push(...(await page.run(faults)).map(fault => `At ${nameOf(screen)}, ${stage}, ${fault}.`))
    }
  }

  assert(found.length === 0, `${found.length} faults, such as:\n${found.slice(0, 10).join("\n")}`)
})
