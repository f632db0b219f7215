#!/usr/bin/env node
// The builder by finger, and with a key that's held down.
import assert from "node:assert/strict"
import { test } from "node:test"
import { middleOf } from "./chromium.mjs"
import { openBuilder, tryFrom, verdict, whereabouts } from "./playing.mjs"

const saved = page => page.run(() => JSON.parse(localStorage.courses).courses[0][1].draft.design)

// The finger stops before it lifts, so that nothing goes on sliding.
async function swipe(page, from, across, down) {
  await page.send("Input.dispatchTouchEvent", { type: "touchStart", touchPoints: [from] })
  for (const share of [0.2, 0.4, 0.6, 0.8, 1]) {
    const touchPoints = [{ x: from.x + across * share, y: from.y + down * share }]
    await page.send("Input.dispatchTouchEvent", { type: "touchMove", touchPoints })
  }

  await new Promise(resolve => setTimeout(resolve, 150))
  await page.send("Input.dispatchTouchEvent", { type: "touchEnd", touchPoints: [] })
}

for (const [width, height] of [[390, 800], [667, 375]]) {
  test(`at ${width} by ${height}, a finger can change any spot, and scrolling changes none`, async () => {
    const page = await openBuilder({})
    await page.becomePhone(width, height)
    assert.equal(await page.run(() => document.documentElement.scrollWidth), width)

    let plan = await page.boxOf(".plan")
    if (plan.bottom > height) await swipe(page, { x: 200, y: plan.y + 40 }, 0, height - plan.bottom - 60)
    plan = await page.boxOf(".plan")
    assert.ok(plan.top >= 0 && plan.bottom <= height)

    for (let column = 0; column < 60; column++) {
      if ((await page.boxOf(`#spot-far-${column}`)).right > plan.right + 1) {
        await swipe(page, { x: width - 50, y: plan.y + 80 }, -200, 0)
      }

      const lane = "0".repeat(column)
      const { far = "", middle = "", near = "" } = await saved(page)
      assert.deepEqual([far, middle, near], [lane, lane, lane])
      for (const name of ["far", "middle", "near"]) {
        const box = await page.boxOf(`#spot-${name}-${column}`)
        assert.ok(box.width >= 44 && box.height >= 44)
        await page.pressAt("finger", middleOf(box))
      }
    }

    const full = "0".repeat(60)
    assert.deepEqual(await saved(page), { drum: "slow", far: full, middle: full, near: full })
  })
}

const temple = { far: ".0..b1...2..........45f", middle: "000011.1222333..3344..556.6677", near: ".0..1....2c3........4" }

for (const [width, height] of [[390, 800], [667, 375]]) {
  test(`at ${width} by ${height}, a finger can start a trial, and scrolling starts none`, async () => {
    const page = await openBuilder(temple)
    await page.becomePhone(width, height)
    const isInView = box => box.left >= 0 && box.right <= width && box.top >= 0 && box.bottom <= height

    const below = (await page.placeOf("Try from here")).y + 40 - height
    if (below > 0) await swipe(page, { x: 200, y: height - 20 }, 0, -below - 15)
    await page.pressAt("finger", await page.placeOf("Try from here"))
    assert.equal(await page.text(".tools [aria-pressed=true]"), "Try from here")

    await page.pressAt("finger", middleOf(await page.boxOf("#spot-far-2")))
    assert.match(await page.text(".refusal"), /no pole there/)
    assert.ok(isInView(await page.boxOf(".refusal")))

    // Each swipe begins in the middle lane, which is nearly all poles.
    let pole = await page.boxOf("#spot-middle-26")
    while (pole.right > width - 20) {
      await swipe(page, { x: width - 50, y: middleOf(pole).y }, -200, 0)
      assert.equal(await whereabouts(page), undefined)
      pole = await page.boxOf("#spot-middle-26")
    }

    // The second tap of a double tap lands on the stage, and isn't a move.
    for (let taps = 0; taps < 2; taps++) {
      await page.pressAt("finger", middleOf(pole))
      assert.match(await whereabouts(page), /^Head on middle 26, partner on middle 24,/)
    }

    await page.wait(750)
    for (const button of ["Leap", "Leap", "Leap", "Leap", "Lift"]) {
      await page.pressAt("finger", await page.placeOf(button))
      await page.wait(750)
    }

    await page.wait(750)
    assert.equal(await page.text("#applause"), "610")
    await page.pressAt("finger", await page.placeOf("Pause"))
    await page.pressAt("finger", await page.placeOf("Back to the builder"))
    await page.wait(100)
    assert.ok(isInView(await page.boxOf("#spot-middle-26")))
    assert.deepEqual(await saved(page), temple)
  })
}

test("an Enter that's still held on the way back from a trial doesn't edit its pole", async () => {
  const page = await openBuilder(temple)
  await verdict(page)
  await tryFrom(page, "middle-26")
  await page.press("Escape")
  await page.run(() => [...document.querySelectorAll("button")].find(it => it.textContent === "Back to the builder").focus())
  const enter = { key: "Enter", text: "\r", windowsVirtualKeyCode: 13 }
  for (const autoRepeat of [false, true, true]) {
    await page.send("Input.dispatchKeyEvent", { type: "keyDown", ...enter, autoRepeat })
    await page.wait(100)
  }

  assert.equal(await page.run(() => document.activeElement.id), "spot-middle-26")
  assert.equal((await saved(page)).middle, temple.middle)

  for (const type of ["keyUp", "keyDown"]) await page.send("Input.dispatchKeyEvent", { type, ...enter })
  assert.equal((await saved(page)).middle[26], "0")
})
