#!/usr/bin/env node
// Listens to the built page in Chromium. The page tests stop at the Speaker port, and these go on
// from there, to the samples that Web Audio makes and the words that the browser is asked to say.
import assert from "node:assert/strict"
import { test } from "node:test"
import { assertBetween, record } from "./studio/record.mjs"

test("each knock reaches the ear on its beat, and they don't wobble", async () => {
  const { sound, first } = await record(async () => {
    const first = await booth.begin()
    await booth.wait(12 * 560)
    return { first }
  })
  const lags = []
  for (let time = first - 4 * 560; time < first + 12 * 560; time += 560) {
    assertBetween(0.08, sound.peak(time - 20, 100), 1)
    lags.push(sound.onsetNear(time) - time)
  }

  for (const lag of lags) assertBetween(-20, lag, 20)
  assertBetween(0, Math.max(...lags) - Math.min(...lags), 3)
})

test("a stamp splashes at once in that foot's ear, and rings there two beats later", async () => {
  const { sound, first } = await record(async () => {
    const first = await booth.begin()
    for (const key of ["KeyF", "KeyJ"]) {
      await booth.wait(560)
      await booth.press(key)
      await booth.wait(3 * 560)
    }

    await booth.wait(560)
    return { first }
  })
  for (const [beat, hz, near, far] of [[1, 594, "left", "right"], [5, 880, "right", "left"]]) {
    // A splash can't be sent ahead, so it's as late as the booth's headphones.
    const splash = ear => sound.bandLevel([1300, 3000], first + beat * 560 + 120, ear)
    assertBetween(0.02, splash(near), 1)
    assertBetween(0, splash(far), splash(near) / 2)

    const note = (ms, ear) => sound.level(hz, first + (beat + 2) * 560 + ms, ear)
    assertBetween(0, note(-120, near), 0.02)
    assertBetween(0.1, note(0, near), 1)
    assertBetween(0, note(0, far), note(0, near) * 0.75)
    assertBetween(0.002, note(700, near), note(0, near) / 2)
  }
})

test("the chick is heard to peep twice before its note, and to trill once it's fed", async () => {
  const { sound, first } = await record(async () => {
    const first = await booth.begin()
    await booth.wait(10 * 560)
    await booth.press("KeyF")
    await booth.wait(4 * 560)
    return { first }
  }, { finished: ["first_light"] })
  const chirp = beat => sound.bandLevel([2400, 3200], first + beat * 560 + 20)
  for (const beat of [11, 11.5]) assertBetween(0.04, chirp(beat), 1)
  for (const beat of [9, 9.5, 12, 12.5]) assertBetween(0, chirp(beat), 0.02)

  // The highest chirp of the trill waits for the three below it.
  const highest = ms => sound.bandLevel([3960, 4160], first + 12.5 * 560 + ms)
  assertBetween(0.005, highest(135), 1)
  assertBetween(0, highest(0), highest(135) / 2)
})

test("a lagoon's greeting can be counted, even with the longest headphone delay", async () => {
  const { sound } = await record(async () => {
    await booth.press("Space")
    await booth.wait(1200)
  }, { finished: ["first_light", "nursery"], delay: 350 })
  const moments = Array.from({ length: 100 }, (_, i) => sound.start + 10 * i)
  const starts = [275, 309, 367].map(hz => moments.find(time => sound.level(hz, time) > 0.1))
  for (const i of [1, 2]) assertBetween(120, starts[i] - starts[i - 1], 160)
})

test("both feet and the beak on every beat, over the whole band, don't clip", async () => {
  const { sound, first, parts } = await record(async () => {
    const first = await booth.begin()
    for (let beat = 0; beat < 32; beat++) {
      for (const key of ["KeyF", "KeyJ", "Space"]) await booth.press(key)
      await booth.wait(560)
    }

    return { first, parts: document.querySelectorAll(".band .lit").length }
  })
  assert.equal(parts, 5)
  for (const ear of ["left", "right"]) assertBetween(0.3, sound.peak(first, 32 * 560, ear), 0.99)
})

test("the browser is asked to say the briefing, and to stop when the dance starts", async () => {
  const { shown, speech } = await record(async () => {
    await booth.press("Space")
    await booth.wait(100)
    const shown = [...document.querySelectorAll("h1 ~ p")].map(it => it.textContent).join(" ")
    await booth.wadeIn()
    return { shown, speech: booth.speech }
  })
  assert.match(shown, /^Stamp on the beat/)
  const text = `First Light. ${shown} Press Space to wade in. S opens Settings.`
  assert.deepEqual(speech, ["cancel", "cancel", { text, lang: "en", volume: 1 }, "cancel"])
})

// A page test would fail at the panic.
test("a fault in the page itself is spoken, and its notice is clear of the pads", async () => {
  const { said, noticeBottom, padsTop } = await record(async () => {
    await booth.press("Space")
    await booth.wait(200)
    window.GainNode = function () { throw new Error("broken") }
    for (const key of ["Space", "Escape", "KeyQ"]) await booth.press(key)
    await booth.wait(200)
    const box = selector => document.querySelector(selector).getBoundingClientRect()
    const said = booth.speech.at(-1).text
    return { said, noticeBottom: box("#notices").bottom, padsTop: box(".pads").top }
  })
  assert.match(said, /^First Light\..* Something went wrong/)
  assertBetween(1, noticeBottom, padsTop)
})
