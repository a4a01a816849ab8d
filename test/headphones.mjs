#!/usr/bin/env node
// Plays the built page through headphones that lag.
import { test } from "node:test"
import { assertBetween, record } from "./studio/record.mjs"

// How long after its beat a strong knock would be heard, if the browser knew all of the lag.
async function knockLateness(reported, delay) {
  const { sound, beat } = await record(async reported => {
    booth.reportLag(reported)
    const first = await booth.begin()
    await booth.wait(5 * 560)
    return { beat: first + 4 * 560 }
  }, { delay, given: reported })
  return Math.round(sound.onsetNear(beat - 180) - beat)
}

test("one offer suits new headphones, though the old delay left no time to send a knock", async () => {
  for (const [reported, unreported, delay] of [[300, 0, 350], [200, 100, 350], [300, 0, 250]]) {
    const late = await knockLateness(reported, delay) + unreported
    const { matched } = await record(async ({ reported, late }) => {
      booth.reportLag(reported)
      const first = await booth.begin()
      for (let beat = 1; beat <= 8; beat++) {
        const time = first + beat * 560 + late
        await booth.wait(time - performance.now())
        await booth.press("KeyF", performance.now() - time)
      }

      for (const key of ["Escape", "KeyT"]) await booth.press(key)
      return { matched: JSON.parse(localStorage.preferences).delay }
    }, { delay, given: { reported, late } })
    assertBetween(-69, matched - unreported, 69)
  }
})
