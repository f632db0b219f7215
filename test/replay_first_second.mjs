#!/usr/bin/env node
// A player who is still keeping the beat when a dance ends doesn't work its replay by mistake.
import assert from "node:assert/strict"
import { test } from "node:test"
import { middleOf, openPage } from "./chromium.mjs"
import { fourAndALift, openBuilder, playToReplay, tryFrom, verdict } from "./playing.mjs"

const replay = page => page.run(() => ({
  card: document.querySelector(".scorecard:not(.away) h1")?.textContent,
  total: document.querySelector(".total")?.textContent,
  isPlaying: document.querySelector(".player button")?.ariaLabel === "Pause the replay",
  switches: [...document.querySelectorAll("[role=switch]")].map(it => it.checked),
}))

// The last two are pixels from the middle of Leap. A browser gives a finger more leeway than a mouse.
const beatKeepers = {
  "a finger": [412, 915, "finger", 0, 0],
  "a finger at Leap's left": [412, 915, "finger", -140, 0],
  "a mouse": [412, 915, "mouse", 0, 10],
  "a finger on a small sideways phone": [667, 375, "finger", 0, 0],
  "a finger on a large sideways phone": [844, 390, "finger", 0, 0],
}

for (const [name, [width, height, device, right, down]] of Object.entries(beatKeepers)) {
  test(`${name} that keeps the beat past the music's end leaves the replay alone`, async () => {
    const page = await openPage()
    await page.becomePhone(width, height)
    await page.set({ frameRate: 20 })
    await page.click("Begin the dance")
    const leap = await page.placeOf("Leap")

    // The last drumbeat is 120 beats after the first.
    await page.wait(2 * 750 + 50)
    for (let beat = 3; beat <= 121; beat++) {
      await page.wait(750)
      await page.pressAt(device, { x: leap.x + right, y: leap.y + down })
      if (beat < 120) continue
      assert.deepEqual(await replay(page), {
        card: "The music ran out", total: "320 applause", isPlaying: true, switches: [true, false],
      })
    }

    // On a sideways phone, the card has to be scrolled to its buttons.
    await page.wait(700)
    await page.run(() => document.querySelector(".scorecard .primary").scrollIntoView({ block: "nearest" }))
    await page.pressAt(device, await page.placeOf("Dance again"))
    assert.equal(await page.text("[role=timer]"), "1:30")
  })
}

async function openShortCourse() {
  const page = await openBuilder({ middle: "0000" })
  await page.set({ frameRate: 100 })
  await verdict(page)
  return page
}

// All that a press could change. Time only passes when it's told to.
const everything = page => page.run(() => [
  document.body.innerHTML,
  document.activeElement.outerHTML,
  getSelection().toString(),
  ...[...document.querySelectorAll("input")].map(it => `${it.value} ${it.checked}`),
])

async function controls(page) {
  const boxes = await page.run(() => [...document.querySelectorAll("button, label, input")].map(it => it.getBoundingClientRect().toJSON()))
  return boxes.map(middleOf)
}

for (const [start, isWon] of [["dance", true], ["dance", false], ["trial", true], ["trial", false]]) {
  for (const device of ["finger", "mouse"]) {
    test(`after a ${start} that's ${isWon ? "won" : "lost"}, a ${device} does nothing for just one second`, async () => {
      const page = await openShortCourse()
      await (start === "trial" ? tryFrom(page, "middle-2") : page.click("Dance it"))
      await playToReplay(page, isWon ? fourAndALift : ".")
      const places = await controls(page)
      assert.equal(places.length, 11)
      for (const pause of [0, 990]) {
        await page.wait(pause)
        const before = await everything(page)
        for (const place of places) {
          await page.pressAt(device, place)
          assert.deepEqual(await everything(page), before)
        }
      }

      // This one begins in the second, and ends after it.
      const again = await page.placeOf("Dance again")
      const letGo = await page.hold(device, again)
      await page.wait(20)
      await letGo()
      assert.notEqual((await replay(page)).card, undefined)
      await page.pressAt(device, again)
      assert.equal((await replay(page)).card, undefined)
    })
  }
}

test("keys work from the replay's first frame, and so does a press in Watch it", async () => {
  const page = await openShortCourse()
  await page.click("Dance it")
  await playToReplay(page, fourAndALift)
  await page.run(() => document.querySelectorAll(".scorecard button")[1].focus())
  await page.send("Input.dispatchKeyEvent", { type: "keyDown", key: "Enter", text: "\r", windowsVirtualKeyCode: 13 })
  await page.click("Watch it")
  await page.click("Slow motion")
  assert.deepEqual((await replay(page)).switches, [true, true])
})

test("the replay of a second dance also takes no presses for one second", async () => {
  const page = await openShortCourse()
  for (const button of ["Dance it", "Dance again"]) {
    await page.click(button)
    await playToReplay(page, fourAndALift)
    await page.click("Slow motion")
    assert.deepEqual((await replay(page)).switches, [true, false])
    await page.wait(1000)
    await page.click("Slow motion")
    assert.deepEqual((await replay(page)).switches, [true, true])
  }
})
