#!/usr/bin/env node
import assert from "node:assert/strict"
import { test } from "node:test"
import { openPage } from "./chromium.mjs"

for (const frameRate of [60, 144]) {
  test(`at ${frameRate} frames a second, the music lasts 90 seconds to within a frame`, async () => {
    const page = await openPage()
    const frame = 1000 / frameRate
    await page.set({ frameRate })
    await page.click("Begin the dance")
    await page.wait(90_000 - frame)
    assert.equal(await page.text("[role=timer]"), "0:01")
    await page.wait(2 * frame)
    assert.equal(await page.text("h1"), "The music ran out")
  })
}

// The applause's gauge comes first, then the trust's, and then the music's.
const gaugeColors = page => page.run(() => [...document.querySelectorAll(".gauge")].map(it => getComputedStyle(it).backgroundColor))

test("the music's gauge turns red for the last 15 seconds", async () => {
  const page = await openPage()
  const [dark, red] = ["rgba(21, 11, 36, 0.85)", "rgb(168, 20, 43)"]
  await page.set({ frameRate: 10 })
  await page.click("Begin the dance")
  await page.wait(74_900)
  assert.equal(await page.text("[role=timer]"), "0:16")
  assert.deepEqual(await gaugeColors(page), [dark, dark, dark])
  await page.wait(200)
  assert.equal(await page.text("[role=timer]"), "0:15")
  assert.deepEqual(await gaugeColors(page), [dark, dark, red])
})
