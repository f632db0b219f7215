#!/usr/bin/env node
// Which key makes which move, on keyboards for other languages.
import assert from "node:assert/strict"
import { test } from "node:test"
import { openPage } from "./chromium.mjs"

// The applause for the first move of a dance, which is 60 for a blink.
async function applauseFor(key, code) {
  const page = await openPage()
  await page.click("Begin the dance")
  await page.press(key, code)
  await page.wait(750)
  return Number(await page.text("#applause"))
}

test("on a Russian layout, the key in A's place blinks", async () => {
  assert.equal(await applauseFor("ф", "KeyA"), 60)
})

test("on a French layout, the key in A's place does nothing, and the one that types an a blinks", async () => {
  assert.equal(await applauseFor("q", "KeyA"), 0)
  assert.equal(await applauseFor("a", "KeyQ"), 60)
})

// What each layout types in the places of A, S, D and F, and the US letter that each counts as.
const layouts = {
  "Russian": ["фыва", "asdf"],
  "Russian with Caps Lock": ["ФЫВА", "asdf"],
  "Greek": ["ασδφ", "asdf"],
  "Hebrew": ["שדגכ", "asdf"],
  "Arabic": ["شسيب", "asdf"],
  "Thai": ["ฟหกด", "asdf"],
  "Hindi": ["\u094b\u0947\u094d\u093f", "asdf"],
  "Colemak": ["arst", "a-s-"],
  "Turkish F": ["uiea", "---a"],
  "accented Latin": ["ąśđƒ", "----"],
  "signs": [";'5§", "----"],
}

// With a trust of 4 on middle 1, these are what a blink, a peer, a hesitation and a lift earn.
const earnings = { a: 60, s: 20, d: 20, f: 50, "-": 0 }

for (const [name, [typed, meant]] of Object.entries(layouts)) {
  test(`${name}: a Latin letter goes by itself, and another alphabet's by its place`, async () => {
    const page = await openPage()
    await page.click("Begin the dance")
    for (const [i, key] of [...typed].entries()) {
      await page.click("Pause")
      await page.click("Start over")
      for (let beat = 0; beat < 4; beat++) {
        await page.pressAt("mouse", { x: 486, y: 580 })
        await page.wait(750)
      }

      await page.press(key, `Key${"ASDF"[i]}`)
      await page.wait(1000)
      assert.equal(Number(await page.text("#applause")), earnings[meant[i]], key)
      assert.equal(await page.text(".suspense") !== undefined, "asd".includes(meant[i]), key)
    }
  })
}
