// Playing the built page, on screens of many sizes. A page test can't set the browser's text size.

export const barnPuzzle = "/?village=1&code=b0668449"

const phones = [[320, 568], [390, 844], [480, 320], [568, 320], [667, 375], [844, 390], [932, 430]]
const tablets = [[600, 960], [768, 1024], [820, 1180], [960, 600], [1024, 768]]
const windows = [[700, 700], [800, 600], [940, 1040], [1280, 360], [1280, 800], [1366, 625], [1366, 660], [1920, 1080]]

// The text sizes are Chromium's medium, large and very large.
export const screens = [16, 20, 24].flatMap(textSize => [
  ...[...phones, ...tablets].map(([width, height]) => ({ width, height, textSize, hasFinger: true })),
  ...windows.map(([width, height]) => ({ width, height, textSize, hasFinger: false })),
])

export function nameOf({ width, height, textSize, hasFinger }) {
  return `${width} × ${height} with a ${hasFinger ? "finger" : "mouse"} and text of ${textSize}`
}

// This runs in the page. Every frame has the same time, so she walks until the walk is skipped.
function prepare() {
  const requestFrame = window.requestAnimationFrame
  window.requestAnimationFrame = callback => requestFrame(() => callback(0))
  window.drawn = () => new Promise(resolve => requestFrame(() => setTimeout(resolve)))

  // A target is a control's label, or a selector that begins with a dot. Nothing behind an open
  // dialog can be found, since a player couldn't press it.
  window.target = name => {
    const within = document.querySelector("dialog[open]") ?? document
    const found = name.startsWith(".")
      ? within.querySelector(name)
      : [...within.querySelectorAll("button, [role=button]")]
        .find(control => (control.ariaLabel ?? control.textContent.trim()) === name)
    if (!found) throw Error(`there's no "${name}"`)
    return found
  }

  // This doesn't scroll to a control first.
  window.press = async (...names) => {
    for (const name of names) {
      for (const type of ["pointerdown", "pointerup", "click"]) {
        target(name).dispatchEvent(new PointerEvent(type, { bubbles: true }))
      }

      await drawn()
    }
  }
}

// Each of `preparations` runs in the page, before its own script.
export async function openGame(open, address, ...preparations) {
  const page = await open(address, [prepare, ...preparations])
  for (let tries = 0; !await page.run(() => !!document.querySelector(".map")).catch(() => false); tries++) {
    if (tries === 600) throw Error("the page was never drawn")
    await new Promise(resolve => setTimeout(resolve, 100))
  }

  return {
    ...page,

    async showOn({ width, height, textSize, hasFinger }) {
      await page.send("Emulation.setDeviceMetricsOverride", { width, height, deviceScaleFactor: 1, mobile: hasFinger })
      await page.send("Emulation.setTouchEmulationEnabled", { enabled: hasFinger })
      await page.send("Page.setFontSizes", { fontSizes: { standard: textSize } })
      await page.run(() => drawn())
    },

    press: (...names) => page.run(names => press(...names), names),
  }
}
