#!/usr/bin/env node
// Drags an ad with the mouse, and reads the cursor, which a page test can't see.
import assert from "node:assert/strict"
import { withBrowser } from "./support/chromium.mjs"

const [bluebird, hovland] = ["[aria-label^=Bluebird]", "[aria-label^=Hovland]"]

// This runs in the page.
async function cursorAt({ x, y }) {
  await new Promise(resolve => requestAnimationFrame(() => setTimeout(resolve)))
  const cursor = element => getComputedStyle(element).cursor

  // The body has captured a dragging mouse, and some browsers then show the body's cursor.
  return { under: cursor(document.elementFromPoint(x, y)), body: cursor(document.body) }
}

await withBrowser(async browser => {
  const tab = await browser.open()
  await tab.resize(1440, 900)
  await tab.waitFor(".ad")

  // Sends a mouse event to the middle of an element, and returns the cursor there.
  async function mouse(type, selector, button = "left") {
    const box = await tab.box(selector)
    const point = { x: box.x + box.width / 2, y: box.y + box.height / 2 }
    await tab.send("Input.dispatchMouseEvent", { type, ...point, button, clickCount: 1 })
    return tab.run(cursorAt, point)
  }

  const atRest = { under: "grab", body: "auto" }
  assert.deepEqual(await mouse("mousePressed", bluebird), atRest)
  for (const selector of ["#grid-5", hovland, ".book", "#keep-3"]) {
    assert.deepEqual(await mouse("mouseMoved", selector), { under: "grabbing", body: "grabbing" }, selector)
  }

  await tab.press("Escape")
  await mouse("mouseReleased", "#keep-3")
  assert.deepEqual(await mouse("mouseMoved", hovland, "none"), atRest)
  assert.equal((await tab.texts(`#slip ${bluebird}`)).length, 1, "the ad has left the slip")
})
