#!/usr/bin/env node
// A double click on whatever starts or resumes a dance makes no move.
import assert from "node:assert/strict"
import { test } from "node:test"
import { openPage } from "./chromium.mjs"
import { head, openBuilder, play, playToCard, verdict } from "./playing.mjs"

// Where far 1's plate and the Leap button are, at the start of any course.
const pole = { x: 520, y: 450 }
const leap = { x: 850, y: 765 }

async function pause(page) {
  await page.click("Begin the dance")
  await page.wait(1500)
  await page.click("Pause")
}

// A dance in which Space is pressed on each beat, with a step to the right at the gap, and a lift.
async function win(page) {
  await page.click("Begin the dance")
  await playToCard(page, `${"space ".repeat(11)}right,${"space ".repeat(12)}f`)
}

const openings = {
  "Begin the dance": async () => {},
  "Resume": pause,
  "Start over": pause,
  "Dance again": win,
  "Next course": win,
}

// Slides the button's panel, or another element that holds it, until the button is over that spot.
async function moveOver(page, button, spot, holder = "dialog, .panel") {
  const from = await page.placeOf(button)
  await page.run((holder, x, y) => {
    document.querySelector(holder).style.transform = `translate(${x}px, ${y}px)`
  }, holder, spot.x - from.x, spot.y - from.y)
}

// A mouse's double click may be as slow as its owner has set it to be.
const doubles = {
  "quick double click": { gap: 100, device: "mouse" },
  "slow double click": { gap: 900, device: "mouse" },
  "double tap": { gap: 300, device: "finger" },
}

for (const [button, prepare] of Object.entries(openings)) {
  for (const [name, { gap, device }] of Object.entries(doubles)) {
    test(`a ${name} on ${button} doesn't leap, and the next press there does`, async () => {
      for (const [spot, landing] of [[pole, "far 1"], [leap, "middle 2"]]) {
        const page = await openPage()
        await prepare(page)
        await moveOver(page, button, spot)
        await page.pressAt(device, spot, 1)
        await page.wait(gap)
        await page.pressAt(device, { x: spot.x + 2, y: spot.y }, 2)
        assert.equal(await head(page), "middle 1")
        await page.wait(600)
        await page.pressAt(device, spot, 3)
        assert.equal(await head(page), landing)
      }
    })
  }
}

const builtOpenings = {
  "the builder's Dance it": ["Dance it", async () => {}],
  "a stuck lion's Start over": ["Start over", async page => {
    await page.click("Dance it")
    await play(page, "space space space space space")
  }],
}

for (const [name, [button, prepare]] of Object.entries(builtOpenings)) {
  test(`a double click on ${name} doesn't leap, and the next press there does`, async () => {
    const page = await openBuilder({ far: ".0..4.9.9.9", middle: "000000000..99" })
    await verdict(page)
    await prepare(page)
    await moveOver(page, button, pole, "button.primary")

    const heads = []
    for (const count of [1, 2, 3]) {
      await page.pressAt("mouse", pole, count)
      heads.push(await head(page))
      await page.wait(600)
    }

    assert.deepEqual(heads, ["middle 1", "middle 1", "far 1"])
  })
}

test("a double click outside the guide resumes the dance, and doesn't leap", async () => {
  const page = await openPage()
  await pause(page)
  await page.pressAt("mouse", leap)
  await page.wait(100)
  await page.pressAt("mouse", leap, 2)
  assert.equal(await page.text("dialog"), undefined)
  assert.equal(await head(page), "middle 1")
})

test("a single click on Begin doesn't cost the press on the first beat, or one elsewhere", async () => {
  for (const device of ["mouse", "finger"]) {
    for (const [gap, spot, landing] of [[600, leap, "middle 2"], [50, pole, "far 1"]]) {
      const page = await openPage()
      await moveOver(page, "Begin the dance", leap)
      await page.pressAt(device, leap, 1)
      await page.wait(gap)
      await page.pressAt(device, spot, 1)
      assert.equal(await head(page), landing)
    }
  }
})

test("in the dance, clicks that the browser counts as a double are both leaps", async () => {
  const page = await openPage()
  await page.click("Begin the dance")
  for (const [count, landing] of [[1, "middle 2"], [2, "middle 3"]]) {
    await page.pressAt("mouse", leap, count)
    assert.equal(await head(page), landing)
    await page.wait(400)
  }
})
