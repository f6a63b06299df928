#!/usr/bin/env node
// Prints to PDF. A page test can neither set the browser's font size nor count the sheets.
import assert from "node:assert/strict"
import { setTimeout as sleep } from "node:timers/promises"
import { inflateSync } from "node:zlib"
import { withBrowser } from "./support/chromium.mjs"

const letter = { name: "letter", paperWidth: 8.5, paperHeight: 11 }
const a4 = { name: "A4", paperWidth: 8.27, paperHeight: 11.69 }

// Chromium won't turn a sheet against the page's wishes, so this one just has the width.
const upright = { name: "upright letter", paperWidth: 8.5, paperHeight: 8.5 }

const problems = []
const expect = (holds, problem) => holds || problems.push(problem)

// `drawing` has every stroke and letter that goes on the paper.
async function print(tab, { paperWidth, paperHeight } = letter) {
  await tab.run(() => Promise.allSettled(document.getAnimations().map(each => each.finished)))
  const options = { paperWidth, paperHeight, landscape: true, generateTaggedPDF: false }
  const pdf = atob((await tab.send("Page.printToPDF", options)).data)
  const streams = [...pdf.matchAll(/FlateDecode[^]*?stream\n([^]*?)\nendstream/g)]
  const drawing = streams.map(([, packed]) => inflateSync(Buffer.from(packed, "latin1"))).join("")
  assert.match(drawing, / Tj\n/, "the PDF's text wasn't found")
  return { sheets: pdf.match(/\/Type \/Page\b/g).length, drawing }
}

const style = (tab, selector, property) =>
  tab.run((selector, property) => getComputedStyle(document.querySelector(selector))[property], selector, property)

async function setFontSize(tab, size) {
  await tab.send("Page.setFontSizes", { fontSizes: { standard: size } })
  for (let tries = 0; (await style(tab, "html", "fontSize")) !== `${size}px`; tries++) {
    assert(tries < 500, `the screen doesn't follow a font size of ${size}`)
    await sleep(20)
  }
}

async function hover(tab, selector) {
  const { x, y, width, height } = await tab.box(selector)
  await tab.send("Input.dispatchMouseEvent", { type: "mouseMoved", x: x + width / 2, y: y + height / 2 })
}

async function open(browser) {
  const tab = await browser.open()
  await tab.resize(1440, 900)
  await tab.waitFor(".ad")
  return tab
}

async function openRunSheet(tab) {
  await tab.click("#toolbar > .small:not(.icon)")
  await tab.waitFor("tbody td + td")
}

await withBrowser(async browser => {
  const tab = await open(browser)
  for (const size of [9, 16, 17, 20, 24]) {
    await setFontSize(tab, size)
    for (const paper of [letter, a4]) {
      const { sheets } = await print(tab, paper)
      expect(sheets === 1, `at ${size} px, the dummy takes ${sheets} sheets of ${paper.name}`)
    }
    await tab.send("Emulation.setEmulatedMedia", { media: "print" })
    const [page, ad] = [await tab.box("#grid-8"), await tab.box("[aria-label^=Hovland]")]
    const isLowerHalf = Math.abs(ad.top - page.top - page.height / 2) < 1 && Math.abs(ad.bottom - page.bottom) < 1
    expect(isLowerHalf, `at ${size} px, Hovland Market is out of place`)
    await tab.send("Emulation.setEmulatedMedia", { media: "" })
  }
  await setFontSize(tab, 16)

  await tab.run(() => document.querySelector("[aria-label^=Bluebird]").focus())
  for (const key of ["Enter", "5", "Enter"]) await tab.press(key)
  await tab.waitFor("#page-5 .ad:focus")
  const focused = await print(tab)
  assert.equal(await style(tab, "#page-5 .ad", "outlineStyle"), "solid", "the screen has no ring")
  await tab.run(() => document.activeElement.blur())
  expect(focused.drawing === (await print(tab)).drawing, "the focus ring is printed")

  await openRunSheet(tab)
  await tab.send("Emulation.setEmulatedMedia", { media: "print" })
  await hover(tab, "tbody tr:nth-child(3)")
  await tab.waitFor("tr:hover")
  const shades = await Promise.all(["tr:hover td", "tr:hover + tr td"].map(cell => style(tab, cell, "background")))
  expect(shades[0] === shades[1], "the row under the mouse is shaded")
})

// Chromium leaves some marks of the mouse out of a PDF, though the print styles have them.
async function picture(tab) {
  await tab.run(() => Promise.allSettled(document.getAnimations().map(each => each.finished)))
  return (await tab.send("Page.captureScreenshot", { optimizeForSpeed: true })).data
}

// What's on paper depends on the week alone, and not on her settings, the focus or the mouse.
async function checkPrintout(tab, name, sizes, papers) {
  for (const paper of papers) {
    await setFontSize(tab, 16)
    const usual = await print(tab, paper)
    for (const size of sizes) {
      await setFontSize(tab, size)
      expect((await print(tab, paper)).drawing === usual.drawing, `${name} on ${paper.name} differs at ${size} px`)
    }
  }
  await setFontSize(tab, 16)

  await tab.send("Emulation.setEmulatedMedia", { media: "print" })
  await tab.run(() => document.activeElement.blur())
  const plain = await picture(tab)
  const parts = await tab.run(() => [...document.querySelectorAll("button, input, [tabindex], tbody tr:nth-child(-n + 3)")]
    .filter(part => part.checkVisibility() && part.offsetHeight > 0)
    .map((part, i) => (part.dataset.part = `${part.tagName} ${part.ariaLabel ?? part.id} ${i}`)))
  assert(parts.length >= 3, `too few parts of ${name} were found`)
  for (const part of parts) {
    const selector = `[data-part="${part}"]`
    await hover(tab, selector)
    await tab.run(selector => document.querySelector(selector).focus({ focusVisible: true, preventScroll: true }), selector)
    expect((await picture(tab)) === plain, `${name} shows the focus or the mouse on ${part}`)
  }
}

await Promise.all([
  withBrowser(async browser => {
    const sizes = Array.from({ length: 16 }, (_, i) => 9 + i)
    await checkPrintout(await open(browser), "the dummy", sizes, [a4])
  }),
  withBrowser(async browser => {
    const tab = await open(browser)
    await openRunSheet(tab)
    await checkPrintout(tab, "the run sheet", [9, 20, 24], [letter, upright])
  }),
])

assert(problems.length === 0, `${problems.length} printouts are wrong:\n${problems.join("\n")}`)
