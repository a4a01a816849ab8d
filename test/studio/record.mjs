// Plays the built page in the booth, and records it.
import assert from "node:assert/strict"
import { readFile } from "node:fs/promises"
import { after } from "node:test"
import { openChromium } from "./chromium.mjs"
import { Recording } from "./recording.mjs"

const boothScript = await readFile(new URL("booth.js", import.meta.url), "utf8")
const chromium = await openChromium(process.env.SITE)
after(() => chromium.close())

// `perform` runs in the page, where it has `booth` and what it's `given`, but nothing else from here.
export async function record(perform, { finished = [], delay = 0, given = null } = {}) {
  const saved = JSON.stringify({
    season: JSON.stringify({ finished, lessons: [] }),
    preferences: JSON.stringify({ delay }),
  })
  const { marks, sound } = await chromium.evaluate(
    `Object.assign(localStorage, ${saved}); ${boothScript}`,
    `booth.record(() => (${perform})(${JSON.stringify(given)}))`,
  )
  return { ...marks, sound: new Recording(sound) }
}

export function assertBetween(low, value, high) {
  assert(low <= value && value <= high, `${value} isn't between ${low} and ${high}`)
}
