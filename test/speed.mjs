#!/usr/bin/env node
// Times Place the slip on weeks of sixty ads, from the press until the page has been redrawn. That
// takes in each side's search for a way to gather, which is most of the time in a hard week.
import assert from "node:assert/strict"
import { withBrowser } from "./support/chromium.mjs"

const ad = (columns, inches, ink, sold_for = "anywhere") => ({ size: { columns, inches }, ink, sold_for })

// Each gives the ad for a line of the slip.
const weeks = {
  "small and black": () => ad(1, 1, "black"),
  "small and in color": () => ad(1, 2, "color"),
  "too many to fit": i => ad(1 + (i % 5), 1 + (i % 7), i % 3 ? "black" : "color"),
  "every side in color": i => ad(1 + (i % 3), 1 + (i % 4), "color", i % 5 ? "anywhere" : "right_hand"),
  "a small color ad sold on each side": i => (i < 4 ? ad(1, 1, "color", { page: i + 1 }) : ad(1, 2, "color")),
  "right-hand pages nearly full": i => ad(2, 2, "color", "right_hand"),
}

// This runs in the page.
async function press() {
  const start = performance.now()
  document.querySelector(".place-all").click()
  await new Promise(resolve => requestAnimationFrame(() => setTimeout(resolve)))
  return { time: performance.now() - start, note: document.querySelector("#note").innerText }
}

for (const [name, line] of Object.entries(weeks)) {
  const ads = Array.from({ length: 60 }, (_, i) => ({
    booking: { advertiser: `Ridgeway Motors ${i}`, slogan: "Every pickup must go", ...line(i) },
    place: "slip",
  }))
  const week = { ads: [...ads.entries()], next_id: ads.length }
  await withBrowser(async browser => {
    const writer = await browser.open()
    await writer.waitFor(".ad")
    await writer.saveAsOlderVersion(JSON.stringify(week))
    await writer.send("Page.close")
    const tab = await browser.open()
    await tab.waitFor("#ad-0")

    // Other scripts share the machine, so the best of three presses counts.
    const times = []
    for (let presses = 0; presses < 3; presses++) {
      const { time, note } = await tab.run(press)
      assert.match(note, /^Placed [4-6]\d ads/)
      times.push(Math.round(time))
      await tab.click("[aria-label=Undo]")
    }
    console.log(`${name}: ${times.join(", ")} ms`)
    assert(Math.min(...times) < 1000, `${name} takes over a second`)
  })
}
