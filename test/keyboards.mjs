#!/usr/bin/env node
// Works the built page from other keyboards. A page test has only a US one.
import assert from "node:assert/strict"
import { test } from "node:test"
import { record } from "./studio/record.mjs"

// Shuts your eyes and uses every letter shortcut. `keys` has the place of each one's key, and what
// that types. Gives what the voice was asked to say after each press, and what the page was showing.
async function tour(keys) {
  const { steps } = await record(async keys => {
    const steps = []
    async function use(letter) {
      const [code, typed] = keys[letter]
      const before = booth.speech.length
      await booth.press(code, 0, typed)
      await booth.wait(100)
      const said = booth.speech.slice(before).map(it => it.text ?? "").join("")
      steps.push({ letter, said, areEyesShut: document.querySelector(".eyes-shut") != null })
    }

    await booth.press("Space")
    for (const letter of "ervvs") await use(letter)
    document.querySelector("dialog .primary")?.click()
    await booth.wait(100)
    for (const letter of "pq") await use(letter)
    await booth.wadeIn()
    await booth.wait(200)
    for (let beat = 0; beat < 8; beat++) {
      await booth.press("KeyF", 0, "а")
      await booth.wait(560)
    }

    await booth.press("Escape")
    for (const letter of "tq") await use(letter)
    return { steps }
  }, { given: keys })
  return steps
}

// A keyboard that types these in the places of Q, E, R, T, P, S and V.
const inUsPlaces = typed => Object.fromEntries(
  [..."qertpsv"].map((letter, i) => [letter, [`Key${letter.toUpperCase()}`, typed[i]]]),
)

test("every letter shortcut works on a Russian keyboard, with or without Caps Lock", async () => {
  for (const typed of ["йукезым", "ЙУКЕЗЫМ"]) {
    const steps = await tour(inUsPlaces(typed))
    const wanted = [
      /^$/, /^First Light\./, /^The voice is off/, /^The voice is on/, /^Settings\./, /^Feet, in the/,
      /^First Light\./, /^Your timing is matched/, /^First Light\./,
    ]
    for (const [i, { letter, said, areEyesShut }] of steps.entries()) {
      assert(areEyesShut, "E didn't shut your eyes")
      assert.match(said, wanted[i], `after ${letter}, the voice said "${said}"`)
    }
  }
})

test("a key goes by its letter, or else by its place, and the feet win", async () => {
  const cases = [
    { layout: "Greek", code: "KeyQ", typed: ";", leaves: true },
    { layout: "AZERTY", code: "KeyA", typed: "q", leaves: true },
    { layout: "AZERTY with Caps Lock", code: "KeyA", typed: "Q", leaves: true },
    { layout: "AZERTY", code: "KeyQ", typed: "a", leaves: false },
    { layout: "AZERTY with Caps Lock", code: "KeyQ", typed: "A", leaves: false },
    { layout: "Russian", code: "KeyW", typed: "ц", leaves: false },
    { layout: "one with Q for a foot", code: "KeyJ", typed: "q", leaves: false },
    { layout: "one with Enter on a layer", code: "KeyQ", typed: "Enter", leaves: false },
  ]
  const { haveLeft } = await record(async cases => {
    await booth.press("Space")
    const haveLeft = []
    for (const { code, typed } of cases) {
      for (const key of ["Space", "Escape"]) await booth.press(key)
      await booth.press(code, 0, typed)
      await booth.wait(100)
      haveLeft.push(document.querySelector(".is-briefing") != null)
    }

    return { haveLeft }
  }, { given: cases })
  for (const [i, { layout, typed, leaves }] of cases.entries()) {
    assert.equal(haveLeft[i], leaves, `${typed} on ${layout}`)
  }
})

test("every letter that the voice offers works as on a US keyboard, whatever it types", async () => {
  const usual = await tour(inUsPlaces("qertpsv"))

  // Settings reads out every shortcut, so a new one fails here until the tour has it.
  const offered = usual.flatMap(({ said }) => [...said.matchAll(/: ([a-z])\./g)].map(it => it[1]))
  assert.deepEqual(new Set(offered), new Set(usual.map(step => step.letter)))

  const layouts = {
    Greek: ";ερτπσω",
    Hebrew: "/קראפדה",
    Arabic: "ضثقفحسر",
    Thai: "ๆำพะยหอ",
    Korean: "ㅂㄷㄱㅅㅔㄴㅍ",
    "accented letters, digits and signs": "éß1[İ`\u212a",
    "several characters to a key": Array(7).fill("لا"),
    "dead keys": Array(7).fill("Dead"),
    "an input method": Array(7).fill("Process"),
    "keys that the browser can't name": Array(7).fill("Unidentified"),
  }
  for (const [name, typed] of Object.entries(layouts)) {
    assert.deepEqual(await tour(inUsPlaces(typed)), usual, `the tour went differently with ${name}`)
  }

  // Each of these letters is in another shortcut's place.
  const { q, e, r, t, p, s, v } = inUsPlaces("ertpsvq")
  assert.deepEqual(await tour({ e: q, r: e, t: r, p: t, s: p, v: s, q: v }), usual)
})

// J's place has N on Colemak, and T on BÉPO.
test("the key in J's place takes the timing offer, whatever letter it types", async () => {
  for (const letter of ["n", "t"]) {
    const { delays } = await record(async letter => {
      await booth.begin()
      await booth.wait(200)
      for (let beat = 0; beat < 8; beat++) {
        await booth.press("KeyJ", 0, letter)
        await booth.wait(560)
      }

      await booth.press("Escape")
      const delays = []
      for (const ms of [0, 2000]) {
        // The page's timers run by the real clock.
        await Promise.all([booth.wait(ms), new Promise(resolve => setTimeout(resolve, ms))])
        await booth.press("KeyJ", 0, letter)
        delays.push(JSON.parse(localStorage.preferences).delay)
      }

      return { delays }
    }, { given: letter })
    assert.deepEqual(delays, [0, 200])
  }
})
