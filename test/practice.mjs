#!/usr/bin/env node
// Listens to a drill's briefing in the built page, where the sounds wait on the browser's own voice.
import assert from "node:assert/strict"
import { test } from "node:test"
import { assertBetween, record } from "./studio/record.mjs"

test("the knock is heard once the voice has ended or failed, and nothing before it", async () => {
  for (const ending of ["end", "error"]) {
    const { sound, opened, ended, said } = await record(async ending => {
      for (const key of ["Space", "KeyF"]) await booth.press(key)
      const opened = performance.now()
      await booth.waitForTimers(2500)
      const ended = performance.now()
      booth.endSpeech(ending)
      await booth.waitForTimers(3000)
      return { opened, ended, said: booth.speech.filter(it => it.text).map(it => it.text) }
    }, { given: ending })
    assertBetween(0, sound.peak(opened + 200, ended - opened - 200), 0.001)
    assertBetween(0.08, sound.peak(ended, 1000), 1)
    assert.match(said.at(-2), /^Feet.* A knock/)
    assert.match(said.at(-1), /^A splash/)
  }
})

test("a browser that can't speak at all still plays the sounds, and marks their words", async () => {
  const { sound, opened, elapsed } = await record(async () => {
    delete window.speechSynthesis
    for (const key of ["Space", "KeyF"]) await booth.press(key)
    const [opened, marked] = [performance.now(), new Set()]
    while (marked.size < 3) {
      marked.add(document.querySelector('.examples [aria-current="true"]').textContent)
      await booth.waitForTimers(100)
    }

    return { opened, elapsed: performance.now() - opened }
  })
  assertBetween(0, elapsed, 6500)
  assertBetween(0.08, sound.peak(opened + 200, elapsed - 400), 1)
})
