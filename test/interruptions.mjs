#!/usr/bin/env node
// Listens to the built page through a pause, and while the browser has put its sound to sleep.
import assert from "node:assert/strict"
import { test } from "node:test"
import { assertBetween, record } from "./studio/record.mjs"

test("a pause silences a note that was on its way, which rings after the count-in", async () => {
  const { sound, first, resumed } = await record(async () => {
    const first = await booth.begin()
    await booth.press("KeyF")
    await booth.wait(800)
    await booth.press("Escape")
    await booth.wait(3000)
    const resumed = await booth.wadeIn()
    await booth.wait(560)
    return { first, resumed }
  })
  assertBetween(0, sound.level(528, first + 2 * 560), 0.02)
  assertBetween(0, sound.peak(first + 3000, 800), 0.001)
  assertBetween(0.1, sound.level(528, resumed), 1)
})

test("a note that a pause comes too late to stop doesn't ring again", async () => {
  const { sound, first, resumed } = await record(async () => {
    const first = await booth.begin()
    await booth.press("KeyF")
    await booth.wait(2 * 560 - 20)
    await booth.press("Escape")
    const resumed = await booth.wadeIn()
    await booth.wait(560)
    return { first, resumed }
  })
  assertBetween(0.1, sound.level(528, first + 2 * 560), 1)
  assertBetween(0, sound.level(528, resumed), 0.02)
})

test("a morsel reaches the ear once, whenever you pause and whatever the delay", async () => {
  for (const delay of [0, 200]) {
    for (const late of [-180, -60, 60]) {
      const { sound, first, resumed } = await record(async pauseAt => {
        const first = await booth.begin()
        await booth.press("KeyF")
        await booth.wait(pauseAt)
        await booth.press("Escape")
        const resumed = await booth.wadeIn()
        await booth.wait(560)
        return { first, resumed }
      }, { delay, given: 2 * 560 - delay + late })
      const rings = [first + 2 * 560, resumed].filter(time => sound.level(528, time - delay) > 0.02)
      assert.equal(rings.length, 1, `${rings.length} rings, ${late} ms late with delay ${delay}`)
    }
  }
})

test("sound that the browser has put to sleep comes back, and is on the beat", async () => {
  for (const wakingMs of [0, 60, 380]) {
    const { sound, resumed } = await record(async wakingMs => {
      await booth.begin()
      await booth.press("Escape")
      // A recording leaves the sleep out, so this keeps the last knock apart from the count-in.
      await booth.wait(400)
      booth.putSoundToSleep(wakingMs)
      await booth.wait(900)
      const resumed = await booth.wadeIn()
      await booth.wait(2 * 560)
      return { resumed }
    }, { given: wakingMs })
    for (let time = resumed - 4 * 560; time <= resumed + 560; time += 560) {
      assertBetween(-20, sound.onsetNear(time) - time, 20)
    }
  }
})

test("a pause drops the sounds that were sent while the sound was waking", async () => {
  const { sound, paused } = await record(async () => {
    await booth.press("Space")
    await booth.wait(3000)
    booth.putSoundToSleep(300)
    for (const key of ["Space", "Escape"]) await booth.press(key)
    const paused = performance.now()
    await booth.wait(3200)
    return { paused }
  })
  assertBetween(0, sound.peak(paused + 400, 2600), 0.001)
})

test("a count-in leads to the real beat, even if the sound is slow to wake", async () => {
  const { sound, resumed } = await record(async () => {
    await booth.press("Space")
    await booth.wait(2000)
    booth.putSoundToSleep(160)
    const resumed = await booth.wadeIn()
    await booth.wait(560)
    return { resumed }
  })
  assertBetween(-20, sound.onsetNear(resumed - 560) - (resumed - 560), 20)
})

// A page test can only hide the tab, which sends both of these events.
test("losing the focus pauses and says so, as does being hidden", async () => {
  const { said } = await record(async () => {
    await booth.begin()
    const said = []
    for (const [target, type] of [[window, "blur"], [document, "visibilitychange"]]) {
      target.dispatchEvent(new Event(type, { bubbles: true }))
      await booth.wait(100)
      said.push(booth.speech.at(-1).text)
      await booth.wadeIn()
    }

    return { said }
  })
  const paused =
    "Paused. Press Space to carry on, F to finish early, or Q to leave. S opens Settings."
  assert.deepEqual(said, [paused, paused])
})
