#!/usr/bin/env node
import assert from "node:assert/strict"
import { test } from "node:test"
import { openPage } from "./chromium.mjs"

// The applause for the first move of a dance, which is 60 for a blink.
async function applauseFor(key, code) {
  const page = await openPage()
  await page.click("Begin the dance")
  await page.press(key, code)
  await page.wait(750)
  return Number(await page.text("#applause"))
}

test("on a Russian layout, the key in A's place blinks", async () => {
  assert.equal(await applauseFor("ф", "KeyA"), 60)
})

test("on a French layout, the key in A's place does nothing, and the one that types an a blinks", async () => {
  assert.equal(await applauseFor("q", "KeyA"), 0)
  assert.equal(await applauseFor("a", "KeyQ"), 60)
})
