#!/usr/bin/env node
// What the replay calls the two dancers.
import assert from "node:assert/strict"
import { test } from "node:test"
import { fourAndALift, openBuilder, playToCard, tryFrom, verdict } from "./playing.mjs"

// The dancers' labels in the next frame.
const labels = page => page.run(async () => {
  const pen = new OffscreenCanvas(1, 1).getContext("2d"), words = new Set()
  pen.fillText = text => words.add(text)
  const canvas = document.querySelector(".stage canvas")
  canvas.getContext = () => pen
  await rig.pass(20)
  delete canvas.getContext
  return ["You", "Head", "Partner"].filter(it => words.has(it))
})

test("Watch it labels the head dancer Head, and the replay of a dance or a trial says You", async () => {
  const page = await openBuilder({ middle: "0000" })
  await verdict(page)
  await page.click("Watch it")
  assert.deepEqual(await labels(page), ["Head", "Partner"])
  await page.click("Dance it")
  await playToCard(page, fourAndALift)
  assert.deepEqual(await labels(page), ["You", "Partner"])
  await page.click("Back to the builder")
  await verdict(page)
  await tryFrom(page, "middle-2")
  await playToCard(page, fourAndALift)
  assert.deepEqual(await labels(page), ["You", "Partner"])
})
