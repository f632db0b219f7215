#!/usr/bin/env node
import assert from "node:assert/strict"
import { test } from "node:test"
import { openPage } from "./chromium.mjs"

// The pitch at which the drum's tone begins.
const drum = 165

// Presses a button, and returns the time at which it did.
async function start(page, button) {
  await page.click(button)
  return page.now()
}

// The show's clock counts whole milliseconds, so a note may be a fraction of one late.
async function starts(page, pitch, from) {
  return (await page.starts(pitch, from)).map(it => Math.floor(it + 0.001))
}

const trust = page => page.run(() => Number(document.querySelector(".trust").ariaValueNow))

test("the drum sounds on the beat that leaps are judged by", async () => {
  const page = await openPage()
  const began = await start(page, "Begin the dance")

  // These are the first moment at which a leap is steady for one beat, and the last for the next.
  await page.wait(750 - 150)
  await page.press(" ", "Space")
  await page.wait(150 + 750 + 150)
  await page.press(" ", "Space")
  assert.equal(await trust(page), 2)
  assert.deepEqual((await starts(page, drum, began)).slice(-2), [750, 1500])
})

test("after Start over, the first drumbeat sounds once, at once", async () => {
  const page = await openPage()
  await page.click("Begin the dance")
  await page.wait(2000)
  await page.click("Pause")
  await page.wait(1000)
  const began = await start(page, "Start over")
  await page.wait(1000)
  assert.deepEqual(await starts(page, drum, began), [0, 750])
})
