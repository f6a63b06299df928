#!/usr/bin/env node
// With an ad in hand, taps the pages on both sides of every control's edges, and checks that each
// tap does what a click there does. A page test's finger has no width to choose, and is too slow.
import assert from "node:assert/strict"
import { setTimeout as sleep } from "node:timers/promises"
import { withBrowser } from "./support/chromium.mjs"

// Where the window is scrolled, pages pass under the toolbar's buttons and the slip's.
const windows = [
  { width: 390, height: 844, scroll: 0 },
  { width: 390, height: 700, scroll: 250 },
  { width: 1180, height: 820, scroll: 0 },
]

// The next four functions run in the page.
async function pickUp(scroll) {
  const frame = () => new Promise(resolve => requestAnimationFrame(() => setTimeout(resolve)))
  document.querySelector("[aria-label^=Crumb]").click()
  await frame()
  scrollTo(0, scroll)
  window.clicked = new Promise(resolve => addEventListener("click", resolve, { capture: true, once: true }))
  await frame()
}

// Two sides have every kind of neighbor, and keep this under a minute.
function pointsNearEdges() {
  const byControl = [...document.querySelectorAll("button, .keep")].map(control => {
    const { left, right, top, bottom } = control.getBoundingClientRect()
    const [x, y] = [(left + right) / 2, (top + bottom) / 2]
    return [-3, 3, 10].flatMap(gap => [[left - gap, y], [right + gap, y], [x, top - gap], [x, bottom + gap]])
  })
  return byControl[0]
    .flatMap((_, edge) => byControl.map(points => points[edge]))
    .map(([x, y]) => ({ x: Math.round(x), y: Math.round(y) }))
    .filter(({ x, y }) => document.elementFromPoint(x, y)?.closest("#page-1, #page-8, #page-2, #page-7"))
}

async function outcome() {
  await window.clicked
  await new Promise(resolve => requestAnimationFrame(() => setTimeout(resolve)))
  const all = (selector, read) => [...document.querySelectorAll(selector)].map(read).join(" | ")
  return {
    placed: all(".placed", area => `${area.querySelector(".ad").ariaLabel} ${area.style.cssText}`),
    waiting: all(".waiting", count => count.innerText),
    inHand: all(".ad[aria-pressed=true]", ad => ad.ariaLabel),
    opened: all("dialog, [aria-expanded=true]", element => element.className),
    keep: all("input:focus", field => field.id),
  }
}

// Brings back the sample week, with nothing in hand or open.
async function reset() {
  const buttons = ["dialog footer button", "#sold-for[aria-expanded=true]", ".ad[aria-pressed=true]",
    "[aria-label=Undo]", ".toast button"]
  document.activeElement.blur()
  for (const selector of buttons) {
    document.querySelector(selector)?.click()
    await new Promise(resolve => setTimeout(resolve))
  }
}

async function tap(tab, point) {
  const fingertip = { ...point, radiusX: 16, radiusY: 16 }
  await tab.send("Input.dispatchTouchEvent", { type: "touchStart", touchPoints: [fingertip] })
  await tab.send("Input.dispatchTouchEvent", { type: "touchEnd", touchPoints: [] })
}

async function click(tab, point) {
  for (const type of ["mousePressed", "mouseReleased"]) {
    await tab.send("Input.dispatchMouseEvent", { type, ...point, button: "left", clickCount: 1 })
  }
}

async function outcomesOf(press, { width, height, scroll }) {
  const outcomes = []
  await withBrowser(async browser => {
    const tab = await browser.open()
    await tab.resize(width, height, { mobile: true })
    await tab.send("Emulation.setTouchEmulationEnabled", { enabled: true })
    await tab.waitFor(".ad")
    await tab.run(pickUp, scroll)
    for (const { x, y } of await tab.run(pointsNearEdges)) {
      // Two quick presses in one place would be taken for a double one.
      const last = outcomes.at(-1)
      if (last && Math.hypot(x - last.x, y - last.y) < 50) await sleep(600)
      await tab.run(reset)
      await tab.run(pickUp, scroll)
      await press(tab, { x, y })
      outcomes.push({ x, y, ...(await tab.run(outcome)) })
    }
  })
  return outcomes
}

const problems = []
for (const window of windows) {
  const name = `${window.width} × ${window.height}`
  const [tapped, clicked] = await Promise.all([tap, click].map(press => outcomesOf(press, window)))
  for (const [i, expected] of clicked.entries()) {
    const differing = Object.keys(expected).filter(part => tapped[i][part] !== expected[part])
    if (differing.length > 0) problems.push(`${name}, at (${expected.x}, ${expected.y}): ${differing}`)
  }
  const drops = clicked.filter(({ placed }) => placed.includes("Crumb")).length
  console.log(`${name}: ${clicked.length} points, of which ${drops} took the ad`)
  assert(drops >= 10 && drops < clicked.length, "too few of the points test anything")
}
assert(problems.length === 0, `${problems.length} taps differ from a click:\n${problems.join("\n")}`)
