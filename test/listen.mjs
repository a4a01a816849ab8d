#!/usr/bin/env node
// Listens to the built page in Chromium. The page tests stop at the Speaker port, and these go on
// from there, to the samples that Web Audio makes and the words that the browser is asked to say.
import assert from "node:assert/strict"
import { readFile } from "node:fs/promises"
import { after, test } from "node:test"
import { openChromium } from "./studio/chromium.mjs"
import { Recording } from "./studio/recording.mjs"

const boothScript = await readFile(new URL("studio/booth.js", import.meta.url), "utf8")
const chromium = await openChromium(process.env.SITE)
after(() => chromium.close())

// `perform` runs in the page, where it has `booth` and what it's `given`, but nothing else from here.
async function record(perform, { finished = [], delay = 0, given = null } = {}) {
  const saved = JSON.stringify({
    season: JSON.stringify({ finished, lessons: [] }),
    preferences: JSON.stringify({ delay }),
  })
  const { marks, sound } = await chromium.evaluate(
    `Object.assign(localStorage, ${saved}); ${boothScript}`,
    `booth.record(() => (${perform})(${JSON.stringify(given)}))`,
  )
  return { ...marks, sound: new Recording(sound) }
}

function assertBetween(low, value, high) {
  assert(low <= value && value <= high, `${value} isn't between ${low} and ${high}`)
}

test("each knock reaches the ear on its beat, and they don't wobble", async () => {
  const { sound, first } = await record(async () => {
    const first = await booth.begin()
    await booth.wait(12 * 560)
    return { first }
  })
  const lags = []
  for (let time = first - 4 * 560; time < first + 12 * 560; time += 560) {
    assertBetween(0.08, sound.peak(time - 20, 100), 1)
    lags.push(sound.onsetNear(time) - time)
  }

  for (const lag of lags) assertBetween(-20, lag, 20)
  assertBetween(0, Math.max(...lags) - Math.min(...lags), 3)
})

test("a stamp splashes at once in that foot's ear, and rings there two beats later", async () => {
  const { sound, first } = await record(async () => {
    const first = await booth.begin()
    for (const key of ["KeyF", "KeyJ"]) {
      await booth.wait(560)
      await booth.press(key)
      await booth.wait(3 * 560)
    }

    await booth.wait(560)
    return { first }
  })
  for (const [beat, hz, near, far] of [[1, 594, "left", "right"], [5, 880, "right", "left"]]) {
    // A splash can't be sent ahead, so it's as late as the booth's headphones.
    const splash = ear => sound.bandLevel([1300, 3000], first + beat * 560 + 120, ear)
    assertBetween(0.02, splash(near), 1)
    assertBetween(0, splash(far), splash(near) / 2)

    const note = (ms, ear) => sound.level(hz, first + (beat + 2) * 560 + ms, ear)
    assertBetween(0, note(-120, near), 0.02)
    assertBetween(0.1, note(0, near), 1)
    assertBetween(0, note(0, far), note(0, near) * 0.75)
    assertBetween(0.002, note(700, near), note(0, near) / 2)
  }
})

test("the chick is heard to peep twice before its note, and to trill once it's fed", async () => {
  const { sound, first } = await record(async () => {
    const first = await booth.begin()
    await booth.wait(10 * 560)
    await booth.press("KeyF")
    await booth.wait(4 * 560)
    return { first }
  }, { finished: ["first_light"] })
  const chirp = beat => sound.bandLevel([2400, 3200], first + beat * 560 + 20)
  for (const beat of [11, 11.5]) assertBetween(0.04, chirp(beat), 1)
  for (const beat of [9, 9.5, 12, 12.5]) assertBetween(0, chirp(beat), 0.02)

  // The highest chirp of the trill waits for the three below it.
  const highest = ms => sound.bandLevel([3960, 4160], first + 12.5 * 560 + ms)
  assertBetween(0.005, highest(135), 1)
  assertBetween(0, highest(0), highest(135) / 2)
})

test("a pause silences a note that was on its way, which rings after the count-in", async () => {
  const { sound, first, resumed } = await record(async () => {
    const first = await booth.begin()
    await booth.press("KeyF")
    await booth.wait(800)
    await booth.press("Escape")
    await booth.wait(3000)
    const resumed = await booth.wadeIn()
    await booth.wait(560)
    return { first, resumed }
  })
  assertBetween(0, sound.level(528, first + 2 * 560), 0.02)
  assertBetween(0, sound.peak(first + 3000, 800), 0.001)
  assertBetween(0.1, sound.level(528, resumed), 1)
})

test("a note that a pause comes too late to stop doesn't ring again", async () => {
  const { sound, first, resumed } = await record(async () => {
    const first = await booth.begin()
    await booth.press("KeyF")
    await booth.wait(2 * 560 - 20)
    await booth.press("Escape")
    const resumed = await booth.wadeIn()
    await booth.wait(560)
    return { first, resumed }
  })
  assertBetween(0.1, sound.level(528, first + 2 * 560), 1)
  assertBetween(0, sound.level(528, resumed), 0.02)
})

test("a morsel reaches the ear once, whenever you pause and whatever the delay", async () => {
  for (const delay of [0, 200]) {
    for (const late of [-180, -60, 60]) {
      const { sound, first, resumed } = await record(async pauseAt => {
        const first = await booth.begin()
        await booth.press("KeyF")
        await booth.wait(pauseAt)
        await booth.press("Escape")
        const resumed = await booth.wadeIn()
        await booth.wait(560)
        return { first, resumed }
      }, { delay, given: 2 * 560 - delay + late })
      const rings = [first + 2 * 560, resumed].filter(time => sound.level(528, time - delay) > 0.02)
      assert.equal(rings.length, 1, `${rings.length} rings, ${late} ms late with delay ${delay}`)
    }
  }
})

test("sound that the browser has put to sleep comes back, and is on the beat", async () => {
  const { sound, resumed } = await record(async () => {
    await booth.begin()
    await booth.press("Escape")
    booth.putSoundToSleep()
    await booth.wait(900)
    const resumed = await booth.wadeIn()
    await booth.wait(2 * 560)
    return { resumed }
  })
  for (let time = resumed - 4 * 560; time <= resumed + 560; time += 560) {
    assertBetween(-20, sound.onsetNear(time) - time, 20)
  }
})

test("a lagoon's greeting can be counted, even with the longest headphone delay", async () => {
  const { sound } = await record(async () => {
    await booth.press("Space")
    await booth.wait(1200)
  }, { finished: ["first_light", "nursery"], delay: 350 })
  const moments = Array.from({ length: 100 }, (_, i) => sound.start + 10 * i)
  const starts = [275, 309, 367].map(hz => moments.find(time => sound.level(hz, time) > 0.1))
  for (const i of [1, 2]) assertBetween(120, starts[i] - starts[i - 1], 160)
})

test("both feet and the beak on every beat, over the whole band, don't clip", async () => {
  const { sound, first, parts } = await record(async () => {
    const first = await booth.begin()
    for (let beat = 0; beat < 32; beat++) {
      for (const key of ["KeyF", "KeyJ", "Space"]) await booth.press(key)
      await booth.wait(560)
    }

    return { first, parts: document.querySelectorAll(".band .lit").length }
  })
  assert.equal(parts, 5)
  for (const ear of ["left", "right"]) assertBetween(0.3, sound.peak(first, 32 * 560, ear), 0.99)
})

test("the browser is asked to say the briefing, and to stop when the dance starts", async () => {
  const { shown, speech } = await record(async () => {
    await booth.press("Space")
    await booth.wait(100)
    const shown = document.querySelector("h1 + p").textContent
    await booth.wadeIn()
    return { shown, speech: booth.speech }
  })
  assert.match(shown, /^Stamp on the beat/)
  const text = `First Light. ${shown} Press Space to wade in.`
  assert.deepEqual(speech, ["cancel", "cancel", { text, lang: "en", volume: 1 }, "cancel"])
})

// A page test can only hide the tab, which sends both of these events.
test("losing the focus pauses and says so, as does being hidden", async () => {
  const { said } = await record(async () => {
    await booth.begin()
    const said = []
    for (const [target, type] of [[window, "blur"], [document, "visibilitychange"]]) {
      target.dispatchEvent(new Event(type, { bubbles: true }))
      await booth.wait(100)
      said.push(booth.speech.at(-1).text)
      await booth.wadeIn()
    }

    return { said }
  })
  const paused = "Paused. Press Space to carry on, or Q to leave."
  assert.deepEqual(said, [paused, paused])
})
