#!/usr/bin/env node
// Kills a real Chromium two seconds after a change, which a page test can't do.
import assert from "node:assert/strict"
import { setTimeout as sleep } from "node:timers/promises"
import { withBrowser } from "./support/chromium.mjs"

async function crash(browser) {
  await sleep(2000)
  await browser.kill()
  return browser.open()
}

// What a crash took comes back a moment after the page opens.
async function expectTexts(tab, selector, expected) {
  const shown = async () => (await tab.texts(selector)).join(" | ")
  for (let tries = 0; tries < 500 && (await shown()) !== expected; tries++) await sleep(20)
  assert.equal(await shown(), expected)
}

await withBrowser(async browser => {
  let tab = await browser.open()
  await tab.click(".book")
  await tab.fill("dialog input", "Loon Lake Bait")
  await tab.fill("dialog label:nth-child(3) select", "3")
  await tab.fill("dialog label:nth-child(4) select", "7")
  await tab.fill("dialog label:nth-child(5) select", "color")
  await tab.click("dialog .primary")
  await expectTexts(tab, ".waiting", "11 to place")

  tab = await crash(browser)
  await expectTexts(tab, ".waiting", "11 to place")
  await expectTexts(tab, "#slip li:last-child", "Loon Lake Bait 3 col × 7 in COLOR")
  assert.doesNotMatch((await tab.texts("#note"))[0], /another tab/)
})

// This is a week as the page saved it when it used the browser's plain local storage.
const olderSave = `{"ads":[[1,{"booking":{"advertiser":"Al's","size":{"columns":2,"inches":3},"ink":"color","trade":"shop","slogan":""},"place":{"page":{"page":2,"left":0,"top":9}}}],[2,{"booking":{"advertiser":"VFW Bingo","size":{"columns":1,"inches":2},"ink":"black","trade":"shop","slogan":""},"place":"slip"}]],"next_id":3}`

await withBrowser(async browser => {
  let tab = await browser.open()
  await tab.waitFor(".waiting")
  await tab.saveAsOlderVersion(olderSave)
  await browser.quit()

  tab = await browser.open()
  await expectTexts(tab, ".waiting", "1 to place")
  await tab.click("#ad-2")
  for (const key of ["3", "Enter"]) await tab.press(key)
  await expectTexts(tab, ".waiting", "0 to place")

  // The second crash may take the week again, just after it was put back.
  for (let crashes = 0; crashes < 2; crashes++) {
    tab = await crash(browser)
    await expectTexts(tab, ".waiting", "0 to place")
    await expectTexts(tab, ":is(#page-2, #page-3) .news-inches", "54 | 58")
  }
})
