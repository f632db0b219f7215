#!/usr/bin/env node
import assert from "node:assert/strict"
import { test } from "node:test"
import { openPage } from "./chromium.mjs"

// The pitch at which the drum's tone begins.
const drum = 165

// Presses a button, and returns the time at which it did.
async function start(page, button) {
  await page.click(button)
  return page.now()
}

// The show's clock counts whole milliseconds, so a note may be a fraction of one late.
async function starts(page, pitch, from) {
  return (await page.starts(pitch, from)).map(it => Math.floor(it + 0.001))
}

const trust = page => page.run(() => Number(document.querySelector(".trust").ariaValueNow))

test("the drum sounds on the beat that leaps are judged by", async () => {
  const page = await openPage()
  const began = await start(page, "Begin the dance")

  // These are the first moment at which a leap is steady for one beat, and the last for the next.
  await page.wait(750 - 150)
  await page.press(" ", "Space")
  await page.wait(150 + 750 + 150)
  await page.press(" ", "Space")
  assert.equal(await trust(page), 2)
  assert.deepEqual((await starts(page, drum, began)).slice(-2), [750, 1500])
})

test("after Start over, the first drumbeat sounds once, at once", async () => {
  const page = await openPage()
  await page.click("Begin the dance")
  await page.wait(2000)
  await page.click("Pause")
  await page.wait(1000)
  const began = await start(page, "Start over")
  await page.wait(1000)
  assert.deepEqual(await starts(page, drum, began), [0, 750])
})

// How many tones a note is made of doesn't matter here, so each is known by one of its pitches.
const voices = { drum, rim: 1150, gong: 196, chime: 880 }

async function tally(page, from) {
  const counts = {}
  for (const [name, pitch] of Object.entries(voices)) counts[name] = (await starts(page, pitch, from)).length
  return counts
}

// Peers on the second beat, and hesitates on the fourth. Each is a roll of 12 strokes and a chime,
// and by 4,000 ms there are also six beats, two with a gong, and one stroke on the rim.
async function gestureTwice(page) {
  await page.wait(750)
  await page.press("s")
  await page.wait(1500)
  await page.press("d")
  await page.wait(1750)
}

const twoGestures = { drum: 6 + 12, rim: 1 + 12, gong: 2, chime: 2 }

const openings = {
  "Begin the dance": async () => {},
  "Start over": async page => {
    await page.click("Begin the dance")
    await page.click("Pause")
  },
  "Dance again": async page => {
    await page.click("Begin the dance")
    await page.wait(91_000)
  },
}

for (const [button, prepare] of Object.entries(openings)) {
  for (const frameRate of [5, 60]) {
    test(`after ${button}, at ${frameRate} frames a second, no note is lost or doubled`, async () => {
      const page = await openPage()
      await page.set({ frameRate })
      await prepare(page)
      await page.wait(1)
      await page.run(() => { rig.tones = [] })
      const began = await start(page, button)
      await gestureTwice(page)
      assert.deepEqual(await tally(page, began), twoGestures)
    })
  }
}

test("the first drumbeat waits for speakers that are waking, but old notes aren't saved up", async () => {
  for (const [asleep, heard] of [[100, [0, 750, 1500, 2250]], [2000, [2250]]]) {
    const page = await openPage()
    await page.set({ isAudioAsleep: true, frameRate: 50 })
    const began = await start(page, "Begin the dance")
    await page.wait(asleep)
    await page.set({ isAudioAsleep: false })
    await page.wait(2300 - asleep)
    assert.deepEqual(await starts(page, drum, began), heard.map(it => Math.max(it, asleep + 20)))
  }
})

test("the replay plays each note once, and again if it's wound back", async () => {
  const page = await openPage()
  const began = await start(page, "Begin the dance")
  await gestureTwice(page)
  await page.wait(86_000 - 100)
  await page.run(() => { rig.tones = [] })
  await page.wait(100 + 2000)
  await page.click("Pause the replay")
  await page.wait(1000)
  await page.click("Play the replay")
  await page.wait(2000)

  // The dance's last beat, at 90 seconds, has a gong.
  assert.deepEqual(await tally(page, began), { ...twoGestures, drum: 19, gong: 3 })

  await page.slide("Replay position", 0)
  const rewound = await start(page, "Play the replay")
  await page.wait(4000)
  assert.deepEqual(await tally(page, rewound), twoGestures)
})
