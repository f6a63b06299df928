#!/usr/bin/env node
// Sets awkward words in an ad of every size, and measures each letter that Chromium draws. A page
// test can only measure whole elements, so it can't see where a line breaks.
import assert from "node:assert/strict"
import { withBrowser } from "./support/chromium.mjs"

const wordings = [
  ["Ridgeway Motors", "Everything must go by Saturday at noon"],
  ["Schneiderman's", "Walk in"],
  ["Card of Thanks: the Gustafson family", "Thanks"],
  ["Lindqvist-Okafor & Sons, Farm-to-Table", "Open 9-5, Monday-Friday"],
  ["W".repeat(40), "W".repeat(40)],
  ["I ".repeat(20).trim(), "m ".repeat(20).trim()],
  ["MAMMOTH  WOMBAT WAREHOUSE @ 50% OFF", "Buy/sell/trade—no questions?asked"],
  ["Åsa’s Smörgåsbord Café, Łódź", "Crème brûlée, 89¢"],
  ["Щедрый Жук 🍎🍎 Market", "🍎🍎🍎 Свежие яблоки"],
  ["Al", ""],
]

// The second has the smallest pages of any window. Type has to be this many pixels high.
const layouts = [
  { media: "screen", width: 1440, height: 900, smallest: 10 },
  { media: "screen", width: 992, height: 700, smallest: 6.9 },
  { media: "print", width: 979, height: 739, smallest: 9 },
]

// Weeks that between them have an ad of each size.
function weeks(advertiser, slogan) {
  const pages = []
  for (let inches = 1; inches <= 12; inches++) {
    for (const widths of [[5], [4, 1], [3, 2]]) {
      let page = pages.find(page => page.top + inches <= 12)
      if (!page) pages.push((page = { top: 0, ads: [], number: (pages.length % 8) + 1 }))
      for (const [i, columns] of widths.entries()) {
        page.ads.push({
          booking: { advertiser, slogan, size: { columns, inches }, ink: "black" },
          place: { page: { page: page.number, left: i * widths[0], top: page.top } },
        })
      }
      page.top += inches
    }
  }
  assert(pages.length <= 24)
  return [0, 8, 16].map(first => pages.slice(first, first + 8).flatMap(page => page.ads))
}

// The same week, with each ad sold for the page that it's on.
const sold = ads =>
  ads.map(({ booking, place }) => ({ booking: { ...booking, sold_for: { page: place.page.page } }, place }))

// Weeks with a row of each letter in each face, which runs over if the letter is wider than thought.
function alphabets() {
  const letters = ["!~", "¡¬", "®ÿ", "άώ", "ая", "–—", "‘’", "“”"].flatMap(([first, last]) => {
    const [from, to] = [first.codePointAt(0), last.codePointAt(0)]
    return Array.from({ length: to - from + 1 }, (_, i) => String.fromCodePoint(from + i))
  })
  const ads = letters.flatMap((letter, i) => [1, 2].map(inches => ({
    booking: { advertiser: letter.repeat(40), slogan: "", size: { columns: 2, inches }, ink: "black" },
    place: { page: { page: ((i >> 3) % 8) + 1, left: (i % 2) * 2, top: ((i >> 1) % 4) * 3 + inches - 1 } },
  })))
  return Array.from({ length: Math.ceil(ads.length / 128) }, (_, i) => ads.slice(i * 128, i * 128 + 128))
}

// This runs in the page.
function measure(id) {
  const ad = document.querySelector(`#ad-${id} .frame`)
  const box = thing => thing.getBoundingClientRect().toJSON()
  const read = element => {
    if (!element?.checkVisibility()) return null
    const letters = []
    const walker = document.createTreeWalker(element, NodeFilter.SHOW_TEXT)
    while (walker.nextNode()) {
      for (const { 0: letter, index } of walker.currentNode.data.matchAll(/\S/gu)) {
        const range = new Range()
        range.setStart(walker.currentNode, index)
        range.setEnd(walker.currentNode, index + letter.length)
        letters.push({ letter, ...box(range) })
      }
    }
    return { letters, box: box(element), type: parseFloat(getComputedStyle(element).fontSize) }
  }
  const [name, slogan, picture, size, pin] =
    ["b", "i", ".picture", ".size", ".pin"].map(tag => read(ad.querySelector(tag)))
  return { frame: box(ad), grid: box(ad.closest(".grid")), name, slogan, picture, size, pin }
}

const unspaced = text => text.replaceAll(" ", "")
const spelled = part => part.letters.map(each => each.letter).join("")
const isInside = (a, b) =>
  a.left >= b.left - 0.5 && a.right <= b.right + 0.5 && a.top >= b.top - 0.5 && a.bottom <= b.bottom + 0.5
const areApart = (a, b) =>
  a.right <= b.left + 0.5 || b.right <= a.left + 0.5 || a.bottom <= b.top + 0.5 || b.bottom <= a.top + 0.5

function checkBreaks(part, text) {
  const startsLine = [...text.matchAll(/\S/gu)].map(({ index }) => " -".includes(text[index - 1]))
  for (const [i, each] of part.letters.entries()) {
    const isNewLine = i > 0 && each.top > part.letters[i - 1].top + part.type / 2
    assert(!isNewLine || startsLine[i], `a word is split before "${each.letter}"`)
  }
}

function check(booking, { frame, grid, name, slogan, picture, size, pin }, smallest) {
  assert(Math.abs(frame.width - (grid.width * booking.size.columns) / 5) < 0.5, "wrong width")
  assert(Math.abs(frame.height - (grid.height * booking.size.inches) / 12) < 0.5, "wrong depth")
  const { columns, inches } = booking.size
  assert.equal(size && spelled(size), inches >= 2 ? `${columns}×${inches}` : null)
  assert.equal(pin !== null && pin.box.width >= smallest, "sold_for" in booking, "wrong pin")

  if (spelled(name) !== unspaced(booking.advertiser)) {
    assert.match(spelled(name), /.…$/u)
    assert(unspaced(booking.advertiser).startsWith(spelled(name).slice(0, -1)), "wrong name")
    assert(name.type < grid.height / 24, "the name is shortened before it's set small")
  }
  checkBreaks(name, booking.advertiser)
  if (slogan) {
    assert.equal(spelled(slogan), unspaced(booking.slogan))
    checkBreaks(slogan, booking.slogan)
  }

  const parts = [name, slogan, picture, size, pin].filter(part => part)
  for (const part of parts) {
    assert([part.box, ...part.letters].every(each => isInside(each, frame)), "something is cut")
    assert(part.letters.every(each => each.right <= part.box.right + 0.5), "a line is cut short")
    assert(parts.every(other => other === part || areApart(part.box, other.box)), "parts overlap")
    assert(part === picture || part.type >= smallest, `type is ${part.type} pixels`)
  }
}

await withBrowser(async browser => {
  const [writer, problems] = [await browser.open(), []]
  await writer.waitFor(".ad")
  const worded = wordings.flatMap(wording => weeks(...wording))
  for (const ads of [...worded, ...worded.map(sold), ...alphabets()]) {
    const week = { ads: [...ads.entries()], next_id: ads.length }
    await writer.saveAsOlderVersion(JSON.stringify(week))
    const tab = await browser.open()
    await tab.waitFor("#ad-0")
    for (const { media, width, height, smallest } of layouts) {
      await tab.send("Emulation.setEmulatedMedia", { media })
      await tab.resize(width, height)
      const drawn = await tab.run(`ids => ids.map(${measure})`, [...ads.keys()])
      for (const [id, { booking }] of ads.entries()) {
        try {
          check(booking, drawn[id], smallest)
        } catch (error) {
          const { columns, inches } = booking.size
          problems.push(`${booking.advertiser}, ${columns}×${inches}, ${media} ${width}: ${error.message}`)
        }
      }
    }
    await tab.send("Page.close")
  }
  assert(problems.length === 0, `${problems.length} ads are wrong:\n${problems.slice(0, 20).join("\n")}`)
})
