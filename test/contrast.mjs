#!/usr/bin/env node
import assert from "node:assert/strict"
import { test } from "node:test"
import { openPage } from "./chromium.mjs"
import { verdict } from "./playing.mjs"

// The words in those elements whose contrast with what's behind them is under 4.5 to 1.
const hardToRead = (page, selector) => page.run(selector => {
  const pen = new OffscreenCanvas(1, 1).getContext("2d")
  function luminance(layers) {
    for (pen.fillStyle of layers) pen.fillRect(0, 0, 1, 1)
    const [red, green, blue] = [...pen.getImageData(0, 0, 1, 1).data]
      .map(it => it / 255).map(it => it <= 0.04045 ? it / 12.92 : ((it + 0.055) / 1.055) ** 2.4)
    return 0.2126 * red + 0.7152 * green + 0.0722 * blue
  }

  const backgrounds = it => it ? [...backgrounds(it.parentElement), getComputedStyle(it).backgroundColor] : []
  const worded = [...document.querySelectorAll(`${selector}, :is(${selector}) *`)]
    .filter(it => [...it.childNodes].some(node => node.nodeType === Node.TEXT_NODE && node.data.trim()))
  if (worded.length === 0) throw new Error(`${selector} has no words`)
  return worded.filter(it => {
    const pair = [backgrounds(it), [...backgrounds(it), getComputedStyle(it).color]].map(luminance)
    return (Math.max(...pair) + 0.05) / (Math.min(...pair) + 0.05) < 4.5
  }).map(it => it.textContent)
}, selector)

async function openWithFullStorage(scheme) {
  const page = await openPage()
  await page.send("Emulation.setEmulatedMedia", { features: [{ name: "prefers-color-scheme", value: scheme }] })
  await page.run(() => {
    Storage.prototype.setItem = () => { throw new DOMException("It's full.", "QuotaExceededError") }
  })

  return page
}

for (const scheme of ["light", "dark"]) {
  test(`in a ${scheme} browser, the notice of a failed save can be read`, async () => {
    const page = await openWithFullStorage(scheme)
    await page.click("Begin the dance")
    await page.click("Mute")
    assert.match(await page.text("#notices"), /couldn't be saved.*Dismiss/)
    assert.deepEqual(await hardToRead(page, "#notices"), [])
  })

  test(`in a ${scheme} browser, every screen's buttons and alerts can be read`, async () => {
    const page = await openWithFullStorage(scheme)
    const route = ["Build a course", "Copy Temple Courtyard", "Share", "Close", "Dance it", "Pause", "Back to the builder", "Watch it", "Courses"]
    for (const button of route) {
      await page.run(label => [...document.querySelectorAll("button")].findLast(it => (it.ariaLabel ?? it.textContent) === label).click(), button)
      if (await page.text(".verdict")) await verdict(page)
      assert.deepEqual(await hardToRead(page, "button, [role=alert]"), [], `after ${button}`)
    }
  })
}
