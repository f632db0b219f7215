// Helpers for scripts that play the game or use the builder.
import { openPage } from "./chromium.mjs"

// The builder, with that course already in it.
export async function openBuilder(design) {
  const page = await openPage()
  await page.run(design => {
    localStorage.courses = JSON.stringify({ courses: [[1, { draft: { name: "Big", design } }]], next_id: 2 })
  }, design)

  await page.load()
  await page.run(() => document.querySelector(".kept button").click())
  return page
}

// A worker gives it, in real time.
export const verdict = page => page.run(async () => {
  const text = () => document.querySelector(".verdict").textContent
  while (text() === "Checking…") await new Promise(resolve => setTimeout(resolve, 5))
  return text()
})

export async function tryFrom(page, spot) {
  await page.focus(`#spot-${spot}`)
  await page.press("t")
}

const keyNames = { space: " ", right: "ArrowRight" }

// Each word takes one slow beat, and has the keys to press on it, with commas between. A dot is a rest.
export async function play(page, routine) {
  for (const word of routine.split(" ")) {
    for (const key of word.split(",")) if (key !== ".") await page.press(keyNames[key] ?? key)
    await page.wait(750)
  }
}

export const fourAndALift = "space space space space f"

// Stops at the replay's first frame.
export async function playToReplay(page, routine) {
  await play(page, routine)
  await page.run(async () => { while (!document.querySelector(".player")) await rig.pass(10) })
}

// The same, and waits out the second in which the replay takes no presses.
export async function playToCard(page, routine) {
  await playToReplay(page, routine)
  await page.wait(1100)
}

// It's undefined in the builder, which has no stage.
export const whereabouts = page => page.run(() => document.querySelector(".stage canvas")?.ariaLabel)

export const head = async page => (await whereabouts(page)).match(/^Head on (.*?),/)[1]
