#!/usr/bin/env node
import assert from "node:assert/strict"
import { test } from "node:test"
import { openPage } from "./chromium.mjs"

for (const frameRate of [60, 144]) {
  test(`at ${frameRate} frames a second, the music lasts 90 seconds to within a frame`, async () => {
    const page = await openPage()
    const frame = 1000 / frameRate
    await page.set({ frameRate })
    await page.click("Begin the dance")
    await page.wait(90_000 - frame)
    assert.equal(await page.text("[role=timer]"), "0:01")
    await page.wait(2 * frame)
    assert.equal(await page.text("h1"), "The music ran out")
  })
}
