#!/usr/bin/env node
// Reads the picture's colors from the built page, which a page test can't do.
import { test } from "node:test"
import { assertBetween, record } from "./studio/record.mjs"

function luminance(color) {
  const linear = it => it <= 0.04045 ? it / 12.92 : ((it + 0.055) / 1.055) ** 2.4
  const [red, green, blue] = color.map(it => linear(it / 255))
  return 0.2126 * red + 0.7152 * green + 0.0722 * blue
}

test("the chick's beak stands out from the dark hills of Ember Flats and Moon Water", async () => {
  const lagoons = ["first_light", "nursery", "salt_mirror", "ember_flats"]
  for (const finished of [lagoons.slice(0, 3), lagoons]) {
    const { colors } = await record(async () => {
      await booth.press("Space")
      await booth.wait(100)
      const pen = new OffscreenCanvas(1, 1).getContext("2d")
      const colors = [".chick .bill-tip", ".near-hills", ".far-hills"].map(selector => {
        pen.fillStyle = getComputedStyle(document.querySelector(selector)).fill
        pen.fillRect(0, 0, 1, 1)
        return [...pen.getImageData(0, 0, 1, 1).data]
      })
      return { colors }
    }, { finished })
    const [beak, ...hills] = colors.map(luminance)

    // WCAG asks for a contrast of 3 between a shape and what's around it.
    for (const hill of hills) assertBetween(3, (beak + 0.05) / (hill + 0.05), 21)
  }
})
