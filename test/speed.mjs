#!/usr/bin/env node
// How long the largest courses take to be judged, and their trials to start.
import assert from "node:assert/strict"
import { test } from "node:test"
import { openBuilder } from "./playing.mjs"

const row = "0".repeat(59)

// Types the keys on that spot. Returns the verdict, how many real milliseconds after the last key it
// came, and the longest that the page was too busy to run a timer meanwhile.
async function verdictAfter(page, spot, keys) {
  await page.focus(`#spot-${spot}`)
  for (const key of keys.slice(0, -1)) await page.press(key)
  const start = Date.now()
  await page.press(keys.at(-1))
  return page.run(async start => {
    let last = Date.now(), stall = 0
    while (document.querySelector(".verdict").textContent === "Checking…") {
      await new Promise(resolve => setTimeout(resolve, 5))
      stall = Math.max(stall, Date.now() - last)
      last = Date.now()
    }

    return { verdict: document.querySelector(".verdict").textContent, time: Date.now() - start, stall }
  }, start)
}

const fullest = {
  "the fullest course": [{ far: row, middle: row, near: row }, "0", /^Ready$/],
  "the fullest with envelopes": [{ far: "a".repeat(59), middle: "00" + "a".repeat(57), near: "a".repeat(59) }, "0", /^Ready$/],
  "the fullest with no way": [{ far: row, middle: row, near: row }, "9", /no way/],
}

// Other scripts share the machine, so this goes by the best of five tries.
for (const [name, [design, lastPole, expected]] of Object.entries(fullest)) {
  test(`${name} has its verdict within a second, and editing doesn't wait for it`, async t => {
    const page = await openBuilder(design)
    const tries = []
    for (let i = 0; i < 5; i++) {
      await verdictAfter(page, "middle-59", ["Delete"])
      tries.push(await verdictAfter(page, "middle-59", ["1", "2", "3", lastPole]))
      assert.match(tries.at(-1).verdict, expected)
    }

    t.diagnostic(tries.map(it => `${it.time} ms, stalled ${it.stall}`).join("; "))
    assert.ok(Math.min(...tries.map(it => it.time)) < 1000)
    assert.ok(Math.min(...tries.map(it => it.stall)) < 200)
  })
}

test("Watch it wins the fullest course", async () => {
  const page = await openBuilder({ far: row, middle: row, near: row })
  await verdictAfter(page, "middle-59", ["0"])
  await page.click("Watch it")
  assert.equal(await page.text("h1"), "King of the lions")
})

// No dance gets to far 31 in the last two, so the whole course is searched again from there.
const ledge = { far: "0".repeat(30) + "99" + "0".repeat(27), middle: "0".repeat(32) + "3" + "0".repeat(27), near: row }
const largest = {
  "the fullest course": [{ far: row, middle: row + "0", near: row }, "middle-1", []],
  "a pole that it doesn't lead to": [ledge, "far-31", []],
  "that pole just after an edit": [ledge, "far-31", ["e"]],
}

for (const [name, [design, spot, edits]] of Object.entries(largest)) {
  test(`a trial of ${name} starts within a second, with all of the music`, async t => {
    const page = await openBuilder(design)
    const times = []
    for (let i = 0; i < 5; i++) {
      await verdictAfter(page, spot, ["Shift"])
      for (const key of edits) await page.press(key)
      const start = Date.now()
      await page.press("t")
      assert.equal(await page.text("[role=timer]"), "1:30")
      times.push(Date.now() - start)
      assert.doesNotMatch(await page.text(".advice"), /stuck/)
      await page.click("Pause")
      await page.click("Back to the builder")
    }

    t.diagnostic(`${times.join(", ")} ms`)
    assert.ok(Math.min(...times) < 1000)
  })
}
