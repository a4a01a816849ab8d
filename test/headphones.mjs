#!/usr/bin/env node
// Plays the built page through headphones that lag.
import assert from "node:assert/strict"
import { test } from "node:test"
import { assertBetween, record } from "./studio/record.mjs"

// How long after its beat a strong knock would be heard, if the browser knew all of the lag.
async function knockLateness(reported, delay) {
  const { sound, beat } = await record(async reported => {
    booth.reportLag(reported)
    const first = await booth.begin()
    await booth.wait(5 * 560)
    return { beat: first + 4 * 560 }
  }, { delay, given: reported })
  return Math.round(sound.onsetNear(beat - 180) - beat)
}

test("one offer suits new headphones, though the old delay left no time to send a knock", async () => {
  for (const [reported, unreported, delay] of [[300, 0, 350], [200, 100, 350], [300, 0, 250]]) {
    const late = await knockLateness(reported, delay) + unreported
    const { matched } = await record(async ({ reported, late }) => {
      booth.reportLag(reported)
      const first = await booth.begin()
      for (let beat = 1; beat <= 8; beat++) {
        const time = first + beat * 560 + late
        await booth.wait(time - performance.now())
        await booth.press("KeyF", performance.now() - time)
      }

      for (const key of ["Escape", "KeyT"]) await booth.press(key)
      return { matched: JSON.parse(localStorage.preferences).delay }
    }, { delay, given: { reported, late } })
    assertBetween(-69, matched - unreported, 69)
  }
})

// Listens to the first example in the Chick drill's briefing. Gives the time between its two peeps,
// and how loud the second is beside the first, whose echo is less than half as loud.
async function hearPeeps({ delay = 0, ...given }) {
  const { sound, starts, early } = await record(async given => {
    const { reported, hasVoice, wakingMs, leaves } = given
    booth.reportLag(reported)
    if (!hasVoice) await booth.press("KeyV")
    for (const key of ["Space", "KeyF", "KeyJ", "KeyJ", "KeyJ"]) await booth.press(key)
    booth.toneStarts.length = 0
    if (wakingMs) booth.putSoundToSleep(wakingMs)
    await booth.waitForTimers(hasVoice ? 1700 : 0)
    const early = booth.toneStarts.length
    if (hasVoice) booth.endSpeech("end")
    while (booth.toneStarts.length < 2) await booth.waitForTimers(100)
    const starts = [...booth.toneStarts]
    await booth.wait(starts[0] + 140 - performance.now())
    if (leaves) await booth.press("KeyQ")
    await booth.wait(1000)
    return { starts, early }
  }, { delay, given })
  assert.equal(early, 0, "a peep came before its words had ended")
  const [first, second] = starts.map(it => sound.bandLevel([2400, 3200], it + given.reported + 20))
  assertBetween(0.04, first, 1)
  return { gap: Math.round(starts[1] - starts[0]), loudness: second / first }
}

test("the Chick drill's peeps are 280 ms apart, after their words, at any allowed lag", async () => {
  for (const [reported, delay] of [[0, 0], [160, 0], [250, 0], [400, 0], [150, 250]]) {
    for (const hasVoice of [true, false]) {
      const { gap, loudness } = await hearPeeps({ reported, delay, hasVoice })
      assert.equal(gap, 280, `they're ${gap} ms apart with a reported lag of ${reported}`)
      assertBetween(0.7, loudness, 1.5)
    }
  }
})

test("they keep their rhythm if the sound is slow to wake, too", async () => {
  for (const [reported, wakingMs] of [[0, 100], [250, 500]]) {
    assert.equal((await hearPeeps({ reported, wakingMs })).gap, 280)
  }
})

test("leaving between the peeps stops the second", async () => {
  for (const reported of [0, 400]) {
    assertBetween(0, (await hearPeeps({ reported, leaves: true })).loudness, 0.5)
  }
})
