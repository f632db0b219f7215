#!/usr/bin/env node
import assert from "node:assert/strict"
import { test } from "node:test"
import { openPage } from "./chromium.mjs"

// How many tones a note is made of doesn't matter here, so each is known by one of its pitches.
const voices = { drum: 165, rim: 1150, gong: 196, chime: 880 }
const { drum } = voices

async function openWithDelay(delay) {
  const page = await openPage()
  await page.click("How to dance")
  await page.slide("Sound delay", delay)
  await page.click("Close")
  return page
}

// Presses a button, and returns the time at which it did.
async function start(page, button) {
  await page.click(button)
  return page.now()
}

// The show's clock counts whole milliseconds, so a note may be a fraction of one late.
async function starts(page, pitch, from) {
  return (await page.starts(pitch, from)).map(it => Math.floor(it + 0.001))
}

async function tally(page, from) {
  const counts = {}
  for (const [name, pitch] of Object.entries(voices)) counts[name] = (await starts(page, pitch, from)).length
  return counts
}

const trust = page => page.run(() => Number(document.querySelector(".trust").ariaValueNow))

for (const delay of [0, 200]) {
  test(`the drum starts ${delay} ms before the beat that leaps are judged by`, async () => {
    const page = await openWithDelay(delay)
    await page.load()
    const began = await start(page, "Begin the dance")

    // These are the first moment at which a leap is steady for one beat, and the last for the next.
    await page.wait(750 - 150)
    await page.press(" ", "Space")
    await page.wait(150 + 750 + 150)
    await page.press(" ", "Space")
    assert.equal(await trust(page), 2)
    assert.deepEqual(await starts(page, drum, began), [0, 750 - delay, 1500 - delay])
  })

  test(`with a delay of ${delay}, the first drumbeat after Start over sounds once, at once`, async () => {
    const page = await openWithDelay(delay)
    await page.click("Begin the dance")
    await page.wait(2000)
    await page.click("Pause")
    await page.wait(1000)
    const began = await start(page, "Start over")
    await page.wait(1000)
    assert.deepEqual(await starts(page, drum, began), [0, 750 - delay])
  })
}

test("with a delay of 200, a leap at 1,500 ms is steady, and one at 1,300 ms is early", async () => {
  for (const [time, earned] of [[1500, 2], [1300, 0]]) {
    const page = await openWithDelay(200)
    await page.click("Begin the dance")
    await page.press(" ", "Space")
    await page.wait(time)
    await page.press(" ", "Space")
    assert.equal(await trust(page), earned)
  }
})

test("a roll that answers a press starts at once, and is early again as soon as it can be", async () => {
  const page = await openWithDelay(200)
  await page.click("Begin the dance")
  await page.wait(105)
  const pressed = await page.now()
  await page.press("s")
  await page.wait(1000)
  assert.deepEqual(await starts(page, voices.rim, pressed), [0, 0, 0, 55, 140, 225, 310, 395, 480, 565, 650, 735])
})

// Peers on the second beat, and hesitates on the fourth. Each is a roll of 12 strokes and a chime,
// and by 4,000 ms there are also six beats, two with a gong, and one stroke on the rim.
async function gestureTwice(page) {
  await page.wait(750)
  await page.press("s")
  await page.wait(1500)
  await page.press("d")
  await page.wait(1750)
}

const twoGestures = { drum: 6 + 12, rim: 1 + 12, gong: 2, chime: 2 }

const openings = {
  "Begin the dance": async () => {},
  "Start over": async page => {
    await page.click("Begin the dance")
    await page.click("Pause")
  },
  "Dance again": async page => {
    await page.click("Begin the dance")
    await page.wait(91_000)
  },
}

for (const [button, prepare] of Object.entries(openings)) {
  for (const [frameRate, delay] of [[5, 0], [60, 0], [60, 400]]) {
    test(`no note is lost or doubled after ${button}, at ${frameRate} Hz with a delay of ${delay}`, async () => {
      const page = await openWithDelay(delay)
      await page.set({ frameRate })
      await prepare(page)
      await page.wait(1)
      await page.set({ tones: [] })
      const began = await start(page, button)
      await gestureTwice(page)
      assert.deepEqual(await tally(page, began), twoGestures)
    })
  }
}

test("no note is lost or doubled when the delay is changed in a pause", async () => {
  const page = await openPage()
  const began = await start(page, "Begin the dance")

  // Each pause begins 250 ms before a beat, and lasts for a second.
  for (const [danced, delay] of [[500, 400], [750, 0]]) {
    await page.wait(danced)
    await page.click("Pause")
    await page.slide("Sound delay", delay)
    await page.wait(1000)
    await page.click("Resume")
  }

  await page.wait(1100)
  assert.deepEqual(await starts(page, drum, began), [0, 1500, 1500 - 400 + 1000, 2250 + 2000])
})

test("the first drumbeat waits for speakers that are waking, but old notes aren't saved up", async () => {
  for (const [asleep, heard] of [[100, [0, 750, 1500, 2250]], [2000, [2250]]]) {
    const page = await openPage()
    await page.set({ isAudioAsleep: true, frameRate: 50 })
    const began = await start(page, "Begin the dance")
    await page.wait(asleep)
    await page.set({ isAudioAsleep: false })
    await page.wait(2300 - asleep)
    assert.deepEqual(await starts(page, drum, began), heard.map(it => Math.max(it, asleep + 20)))
  }
})

test("the band is silent while it's muted, and then goes on from there", async () => {
  const page = await openPage()
  const began = await start(page, "Begin the dance")
  await page.click("Mute")
  await page.wait(1600)
  await page.click("Turn the sound on")
  await page.wait(1000)
  assert.deepEqual(await starts(page, drum, began), [0, 2250])
})

// A replay starts to play from the last frame, so these tests press its buttons just after one.
for (const delay of [0, 400]) {
  test(`with a delay of ${delay}, the replay plays each note once, and again if it's wound back`, async () => {
    const page = await openWithDelay(delay)
    await page.set({ frameRate: 50 })
    const began = await start(page, "Begin the dance")
    await gestureTwice(page)
    await page.wait(86_000 - 10)
    await page.set({ tones: [] })
    await page.wait(10 + 2000)
    await page.click("Pause the replay")
    await page.wait(1000)
    await page.click("Play the replay")
    await page.wait(2000)
    assert.deepEqual(await tally(page, began), twoGestures)

    await page.slide("Replay position", 0)
    const rewound = await start(page, "Play the replay")
    await page.wait(4000)
    assert.deepEqual(await tally(page, rewound), twoGestures)
    assert.equal((await starts(page, voices.gong, rewound))[1], 3000 - delay)
  })
}

test("slow motion is silent, and its notes aren't played afterward", async () => {
  const page = await openWithDelay(200)
  await page.set({ frameRate: 50 })
  await page.click("Begin the dance")
  await page.wait(91_000)
  await page.slide("Replay position", 0)
  await page.click("Slow motion")
  const began = await start(page, "Play the replay")
  await page.wait(3000)
  await page.click("Slow motion")
  await page.wait(600)
  assert.deepEqual(await starts(page, drum, began), [3000 + 500 - 200])
})

const ringSize = page => page.run(() => document.querySelector(".ring")?.r.baseVal.value)

test("the guide's drum leads its ring by the delay, and the dance stays paused", async () => {
  const page = await openWithDelay(200)
  await page.set({ frameRate: 100 })
  await page.click("Begin the dance")
  await page.wait(100)
  await page.click("Pause")
  const began = await start(page, "Play the drum")

  // The plate's radius is 10.
  await page.wait(740)
  assert.equal(Math.round(await ringSize(page)), 10)
  await page.wait(10)
  assert.equal(await ringSize(page), 29)
  await page.wait(750)
  await page.slide("Sound delay", 50)
  await page.wait(1500)
  assert.equal(await page.text("[role=timer]"), "1:30")

  // Resuming stops that drum, and the dance goes on from 100 ms.
  await page.click("Resume")
  await page.wait(1500)
  assert.deepEqual(await starts(page, drum, began), [550, 1300, 2200, 2950, 3000 + 600, 3000 + 1350])
})

test("the guide's drum plays before any dance, can be stopped, and is silent while muted", async () => {
  const page = await openPage()
  await page.click("How to dance")
  const began = await start(page, "Play the drum")
  await page.wait(1600)
  await page.click("Stop the drum")
  await page.wait(1400)
  assert.deepEqual(await starts(page, drum, began), [750, 1500])
  assert.equal(await ringSize(page), undefined)

  for (const button of ["Close", "Begin the dance", "Mute", "Pause"]) await page.click(button)
  await page.wait(100)
  const muted = await start(page, "Play the drum")
  await page.wait(1000)
  await page.click("Unmute to hear it")
  await page.wait(1000)
  assert.deepEqual(await starts(page, drum, muted), [1500])
})
