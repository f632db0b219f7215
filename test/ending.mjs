#!/usr/bin/env node
import assert from "node:assert/strict"
import { test } from "node:test"
import { openPage } from "./chromium.mjs"

const replay = page => page.run(() => ({
  card: document.querySelector(".scorecard:not(.away) h1")?.textContent,
  total: document.querySelector(".total")?.textContent,
  isPlaying: document.querySelector(".player button")?.ariaLabel === "Pause the replay",
  switches: [...document.querySelectorAll("[role=switch]")].map(it => it.checked),
}))

// The last two are pixels from the middle of Leap. A browser gives a finger more leeway than a mouse.
const beatKeepers = {
  "a finger": [412, 915, "tapAt", 0, 0],
  "a finger at Leap's left": [412, 915, "tapAt", -140, 0],
  "a mouse": [412, 915, "clickAt", 0, 10],
  "a finger on a small sideways phone": [667, 375, "tapAt", 0, 0],
  "a finger on a large sideways phone": [844, 390, "tapAt", 0, 0],
}

for (const [name, [width, height, press, right, down]] of Object.entries(beatKeepers)) {
  test(`${name} that keeps the beat past the music's end leaves the replay alone`, async () => {
    const page = await openPage()
    await page.becomePhone(width, height)
    await page.set({ frameRate: 20 })
    await page.click("Begin the dance")
    const leap = await page.middleOf("Leap")

    // The last drumbeat is 120 beats after the first.
    await page.wait(2 * 750 + 50)
    for (let beat = 3; beat <= 121; beat++) {
      await page.wait(750)
      await page[press]({ x: leap.x + right, y: leap.y + down })
      if (beat < 120) continue
      assert.deepEqual(await replay(page), {
        card: "The music ran out", total: "320 applause", isPlaying: true, switches: [true, false],
      })
    }

    await page.wait(700)
    await page[press](await page.middleOf("Dance again"))
    assert.equal(await page.text("[role=timer]"), "1:30")
  })
}
