#!/usr/bin/env node
// Plays the built page in a browser that's slow to deliver presses, or that freezes.
import assert from "node:assert/strict"
import { test } from "node:test"
import { assertBetween, record } from "./studio/record.mjs"

test("a stamp that was in time rings, even if a frame reaches the page before it does", async () => {
  const { sound, first } = await record(async () => {
    const first = await booth.begin()
    await booth.wait(160)
    await booth.press("KeyF", 30)
    await booth.wait(3 * 560)
    return { first }
  })
  assertBetween(0.1, sound.level(528, first + 2 * 560), 1)
})

test("every stamp and dip is judged by its own moment, if it comes within 60 ms", async () => {
  for (const [late, eaten] of [[-140, 8], [100, 8], [140, 8], [160, 0]]) {
    const { counts } = await record(async late => {
      await booth.begin()
      await booth.wait(560 + late)
      for (const age of [0, 20, 40, 60]) {
        for (const key of ["KeyF", "KeyJ", "Space", "Space"]) {
          await booth.wait(age)
          await booth.press(key, age)
          await booth.wait(560 - age)
        }
      }

      return { counts: [...document.querySelectorAll(".counts dd")].map(it => +it.textContent) }
    }, { given: late })
    assert.deepEqual(counts, [eaten, 0, 0], `the counts are ${counts} for presses ${late} ms late`)
  }
})

test("stamps that queue up behind a freeze don't carry the game through it", async () => {
  const { sound, said, resumed } = await record(async () => {
    await booth.begin()
    await booth.wait(4 * 560, { isFrozen: true })
    for (const beatsAgo of [4, 3, 2, 1]) await booth.press("KeyF", beatsAgo * 560)
    await booth.wait(100)
    const said = booth.speech.at(-1).text
    const resumed = await booth.wadeIn()
    await booth.wait(3 * 560)
    return { said, resumed }
  })
  assert.match(said, /^Paused/)

  // The first was on a beat that you'd heard, so it counts.
  assertBetween(0.1, sound.level(528, resumed + 2 * 560), 1)
})
