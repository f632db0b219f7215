#!/usr/bin/env node
import assert from "node:assert/strict"
import { test } from "node:test"
import { middleOf } from "./chromium.mjs"
import { fourAndALift, head, openBuilder, play, playToCard, tryFrom, verdict, whereabouts } from "./playing.mjs"

const row = "0".repeat(59)

const saved = page => page.run(() => JSON.parse(localStorage.courses).courses[0][1].draft.design)

// Types the keys on that spot. Returns the verdict, how many real milliseconds after the last key it
// came, and the longest that the page was too busy to run a timer meanwhile.
async function verdictAfter(page, spot, keys) {
  await page.focus(`#spot-${spot}`)
  for (const key of keys.slice(0, -1)) await page.press(key)
  const start = Date.now()
  await page.press(keys.at(-1))
  return page.run(async start => {
    let last = Date.now(), stall = 0
    while (document.querySelector(".verdict").textContent === "Checking…") {
      await new Promise(resolve => setTimeout(resolve, 5))
      stall = Math.max(stall, Date.now() - last)
      last = Date.now()
    }

    return { verdict: document.querySelector(".verdict").textContent, time: Date.now() - start, stall }
  }, start)
}

const fullest = {
  "the fullest course": [{ far: row, middle: row, near: row }, "0", /^Ready$/],
  "the fullest with envelopes": [{ far: "a".repeat(59), middle: "00" + "a".repeat(57), near: "a".repeat(59) }, "0", /^Ready$/],
  "the fullest with no way": [{ far: row, middle: row, near: row }, "9", /no way/],
}

// Other scripts share the machine, so this goes by the best of five tries.
for (const [name, [design, lastPole, expected]] of Object.entries(fullest)) {
  test(`${name} has its verdict within a second, and editing doesn't wait for it`, async t => {
    const page = await openBuilder(design)
    const tries = []
    for (let i = 0; i < 5; i++) {
      await verdictAfter(page, "middle-59", ["Delete"])
      tries.push(await verdictAfter(page, "middle-59", ["1", "2", "3", lastPole]))
      assert.match(tries.at(-1).verdict, expected)
    }

    t.diagnostic(tries.map(it => `${it.time} ms, stalled ${it.stall}`).join("; "))
    assert.ok(Math.min(...tries.map(it => it.time)) < 1000)
    assert.ok(Math.min(...tries.map(it => it.stall)) < 200)
  })
}

test("Watch it wins the fullest course", async () => {
  const page = await openBuilder({ far: row, middle: row, near: row })
  await verdictAfter(page, "middle-59", ["0"])
  await page.click("Watch it")
  assert.equal(await page.text("h1"), "King of the lions")
})

// The dancers' labels in the next frame.
const labels = page => page.run(async () => {
  const pen = new OffscreenCanvas(1, 1).getContext("2d"), words = new Set()
  pen.fillText = text => words.add(text)
  const canvas = document.querySelector(".stage canvas")
  canvas.getContext = () => pen
  await rig.pass(20)
  delete canvas.getContext
  return ["You", "Head", "Partner"].filter(it => words.has(it))
})

test("Watch it labels the head dancer Head, and the replay of a dance or a trial says You", async () => {
  const page = await openBuilder({ middle: "0000" })
  await verdict(page)
  await page.click("Watch it")
  assert.deepEqual(await labels(page), ["Head", "Partner"])
  await page.click("Dance it")
  await playToCard(page, fourAndALift)
  assert.deepEqual(await labels(page), ["You", "Partner"])
  await page.click("Back to the builder")
  await verdict(page)
  await tryFrom(page, "middle-2")
  await playToCard(page, fourAndALift)
  assert.deepEqual(await labels(page), ["You", "Partner"])
})

// The finger stops before it lifts, so that nothing goes on sliding.
async function swipe(page, from, across, down) {
  await page.send("Input.dispatchTouchEvent", { type: "touchStart", touchPoints: [from] })
  for (const share of [0.2, 0.4, 0.6, 0.8, 1]) {
    const touchPoints = [{ x: from.x + across * share, y: from.y + down * share }]
    await page.send("Input.dispatchTouchEvent", { type: "touchMove", touchPoints })
  }

  await new Promise(resolve => setTimeout(resolve, 150))
  await page.send("Input.dispatchTouchEvent", { type: "touchEnd", touchPoints: [] })
}

for (const [width, height] of [[390, 800], [667, 375]]) {
  test(`at ${width} by ${height}, a finger can change any spot, and scrolling changes none`, async () => {
    const page = await openBuilder({})
    await page.becomePhone(width, height)
    assert.equal(await page.run(() => document.documentElement.scrollWidth), width)

    let plan = await page.boxOf(".plan")
    if (plan.bottom > height) await swipe(page, { x: 200, y: plan.y + 40 }, 0, height - plan.bottom - 60)
    plan = await page.boxOf(".plan")
    assert.ok(plan.top >= 0 && plan.bottom <= height)

    for (let column = 0; column < 60; column++) {
      if ((await page.boxOf(`#spot-far-${column}`)).right > plan.right + 1) {
        await swipe(page, { x: width - 50, y: plan.y + 80 }, -200, 0)
      }

      const lane = "0".repeat(column)
      const { far = "", middle = "", near = "" } = await saved(page)
      assert.deepEqual([far, middle, near], [lane, lane, lane])
      for (const name of ["far", "middle", "near"]) {
        const box = await page.boxOf(`#spot-${name}-${column}`)
        assert.ok(box.width >= 44 && box.height >= 44)
        await page.pressAt("finger", middleOf(box))
      }
    }

    const full = "0".repeat(60)
    assert.deepEqual(await saved(page), { drum: "slow", far: full, middle: full, near: full })
  })
}

const temple = { far: ".0..b1...2..........45f", middle: "000011.1222333..3344..556.6677", near: ".0..1....2c3........4" }

for (const [width, height] of [[390, 800], [667, 375]]) {
  test(`at ${width} by ${height}, a finger can start a trial, and scrolling starts none`, async () => {
    const page = await openBuilder(temple)
    await page.becomePhone(width, height)
    const isInView = box => box.left >= 0 && box.right <= width && box.top >= 0 && box.bottom <= height

    const below = (await page.placeOf("Try from here")).y + 40 - height
    if (below > 0) await swipe(page, { x: 200, y: height - 20 }, 0, -below - 15)
    await page.pressAt("finger", await page.placeOf("Try from here"))
    assert.equal(await page.text(".tools [aria-pressed=true]"), "Try from here")

    await page.pressAt("finger", middleOf(await page.boxOf("#spot-far-2")))
    assert.match(await page.text(".refusal"), /no pole there/)
    assert.ok(isInView(await page.boxOf(".refusal")))

    // Each swipe begins in the middle lane, which is nearly all poles.
    let pole = await page.boxOf("#spot-middle-26")
    while (pole.right > width - 20) {
      await swipe(page, { x: width - 50, y: middleOf(pole).y }, -200, 0)
      assert.equal(await whereabouts(page), undefined)
      pole = await page.boxOf("#spot-middle-26")
    }

    // The second tap of a double tap lands on the stage, and isn't a move.
    for (let taps = 0; taps < 2; taps++) {
      await page.pressAt("finger", middleOf(pole))
      assert.match(await whereabouts(page), /^Head on middle 26, partner on middle 24,/)
    }

    await page.wait(750)
    for (const button of ["Leap", "Leap", "Leap", "Leap", "Lift"]) {
      await page.pressAt("finger", await page.placeOf(button))
      await page.wait(750)
    }

    await page.wait(750)
    assert.equal(await page.text("#applause"), "610")
    await page.pressAt("finger", await page.placeOf("Pause"))
    await page.pressAt("finger", await page.placeOf("Back to the builder"))
    await page.wait(100)
    assert.ok(isInView(await page.boxOf("#spot-middle-26")))
    assert.deepEqual(await saved(page), temple)
  })
}

test("an Enter that's still held on the way back from a trial doesn't edit its pole", async () => {
  const page = await openBuilder(temple)
  await verdict(page)
  await tryFrom(page, "middle-26")
  await page.press("Escape")
  await page.run(() => [...document.querySelectorAll("button")].find(it => it.textContent === "Back to the builder").focus())
  const enter = { key: "Enter", text: "\r", windowsVirtualKeyCode: 13 }
  for (const autoRepeat of [false, true, true]) {
    await page.send("Input.dispatchKeyEvent", { type: "keyDown", ...enter, autoRepeat })
    await page.wait(100)
  }

  assert.equal(await page.run(() => document.activeElement.id), "spot-middle-26")
  assert.equal((await saved(page)).middle, temple.middle)

  for (const type of ["keyUp", "keyDown"]) await page.send("Input.dispatchKeyEvent", { type, ...enter })
  assert.equal((await saved(page)).middle[26], "0")
})

// No dance gets to far 31 in the last two, so the whole course is searched again from there.
const ledge = { far: "0".repeat(30) + "99" + "0".repeat(27), middle: "0".repeat(32) + "3" + "0".repeat(27), near: row }
const largest = {
  "the fullest course": [{ far: row, middle: row + "0", near: row }, "middle-1", []],
  "a pole that it doesn't lead to": [ledge, "far-31", []],
  "that pole just after an edit": [ledge, "far-31", ["e"]],
}

for (const [name, [design, spot, edits]] of Object.entries(largest)) {
  test(`a trial of ${name} starts within a second, with all of the music`, async t => {
    const page = await openBuilder(design)
    const times = []
    for (let i = 0; i < 5; i++) {
      await verdictAfter(page, spot, ["Shift"])
      for (const key of edits) await page.press(key)
      const start = Date.now()
      await page.press("t")
      assert.equal(await page.text("[role=timer]"), "1:30")
      times.push(Date.now() - start)
      assert.doesNotMatch(await page.text(".advice"), /stuck/)
      await page.click("Pause")
      await page.click("Back to the builder")
    }

    t.diagnostic(`${times.join(", ")} ms`)
    assert.ok(Math.min(...times) < 1000)
  })
}

// Each is slid over far 1's plate, where a second click would be a leap.
const openers = {
  "Dance it": async () => {},
  "Start over": async page => {
    await page.click("Dance it")
    await play(page, "space space space space space")
  },
}

for (const [button, prepare] of Object.entries(openers)) {
  test(`a double click on ${button} doesn't leap, and the next press there does`, async () => {
    const page = await openBuilder({ far: ".0..4.9.9.9", middle: "000000000..99" })
    await verdict(page)
    await prepare(page)
    const [pole, from] = [{ x: 520, y: 450 }, await page.placeOf(button)]
    await page.run((x, y) => {
      document.querySelector("button.primary").style.translate = `${x}px ${y}px`
    }, pole.x - from.x, pole.y - from.y)

    const heads = []
    for (const count of [1, 2, 3]) {
      await page.pressAt("mouse", pole, count)
      heads.push(await head(page))
      await page.wait(600)
    }

    assert.deepEqual(heads, ["middle 1", "middle 1", "far 1"])
  })
}
